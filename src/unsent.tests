// What someone has entered but not yet sent has to outlast the page. Add each new form here.
import test_tabs { BrowserTab, TabStorageArea, css }
import server/scenarios { TestClient, anonymous, checkpoint, wait }
import ./account { joined, mailed_code, sign_in_by_form, signed_in }
import ./helpers { click_each, plan_repair, repair_now, send_report, town_painter }
import ./main { play }
import ./people
import ./reports
import ./reset

with scenarios, test_tabs

type Mishap = reload | back_and_forward | closed_tab

// Opens this address, enters something, and returns the tab as it is once they've come back.
fn interrupted(person: TestClient, address: Str, enter: fn(BrowserTab)) -> BrowserTab {
  tab = person.open_tab("/account")
  tab.visit(address)
  enter(tab)
  wait(2s)
  match each(Mishap.reload, :back_and_forward, :closed_tab) {
    :reload => tab.reload()
    :back_and_forward => {
      tab.back()
      tab.forward()
    }
    :closed_tab => {
      tab.close()
      return person.open_tab(address)
    }
  }

  tab
}

test "a report that's interrupted comes back whole" {
  play(() => {
    _ = town_painter()
    tab = interrupted(joined("ann"), "/walls/fox", form => {
      click_each(form, "A1;Graffiti;B2")
      form.type("Anything else?", "Near the fox")
    })

    expect tab.texts(css(".legend li")) == ["Peeling: A1", "Graffiti: B2"]
    expect tab.value("Anything else?") == "Near the fox"
  })
}

test "a report that was sent doesn't come back, even if its reply was lost in a reload" {
  play(() => {
    (_, ann) = (town_painter(), joined("ann"))
    tab = ann.open_tab("/walls/fox")
    tab.click("A1")
    tab.set_network(each(:ok, :lost_reply(1)))
    tab.click("Send report")
    tab.reload()
    tab.set_network(:ok)
    tab.visit("/walls/fox")
    wait(15s)
    expect tab.texts(css(".legend li")) == ["No squares are marked yet."]
    expect ann.send(Server.reports.mine()).size == 1
  })
}

fn begin_report(tab: BrowserTab) {
  click_each(tab, "A1;B2")
  tab.type("Anything else?", "Near the fox")
  wait(2s)
}

fn shows_report(tab: BrowserTab) -> Bool {
  tab.texts(css(".legend li")) == ["Peeling: A1, B2"]
    and tab.value("Anything else?") == "Near the fox"
}

test "an unsent report is still there after her sign-in has ended, and is sent once" {
  play(() => {
    (_, ann) = (town_painter(), joined("ann"))
    wait(24h * 29)
    var tab = ann.open_tab("/walls/fox")
    begin_report(tab)
    password = each("a-password", "another-password")
    if password == "a-password" {
      tab.close()
      wait(48h)
      tab = ann.open_tab("/")
    } else {
      signed_in("ann").send(Server.account.change_password("a-password", password))
      tab.reload()
    }

    sign_in_by_form(tab, "ann", password)
    tab.visit("/walls/fox")
    expect shows_report(tab)
    tab.click("Send report")
    expect tab.texts(css(".answers li")) == ["Peeling: A1, B2 Waiting"]
    tab.visit("/reports")
    expect tab.count(css(".link-rows li")) == 1
  })
}

fn marked_on(tab: BrowserTab, wall_id: Str) -> List<Text> {
  tab.visit("/walls/{wall_id}")
  tab.texts(css(".legend li"))
}

// Ann has left a report of the fox unsent, and is on the heron's form with another.
fn with_two_unsent() -> BrowserTab {
  (_, tab) = (town_painter(), joined("ann").open_tab("/walls/fox"))
  tab.click("A1")
  tab.type("Anything else?", "Near the fox")
  tab.visit("/walls/heron")
  click_each(tab, "Graffiti;B7")
  wait(2s)
  tab
}

test "each wall has its own unsent report, and discarding one leaves the other" {
  play(() => {
    tab = with_two_unsent()
    tab.reload()
    expect tab.texts(css(".legend li")) == ["Graffiti: B7"] and tab.value("Anything else?") == ""
    tab.click("Discard")
    tab.reload()
    expect tab.texts(css(".legend li")) == ["No squares are marked yet."]
    expect marked_on(tab, "fox") == ["Peeling: A1"]
    expect tab.value("Anything else?") == "Near the fox"
  })
}

test "a sign-out erases the unsent reports of every wall" {
  play(() => {
    (tab, _) = (with_two_unsent(), joined("bo"))
    tab.click("Sign out")
    sign_in_by_form(tab, each("ann", "bo"), "a-password")
    for wall_id in ["heron", "fox"] {
      expect marked_on(tab, wall_id) == ["No squares are marked yet."]
      expect tab.value("Anything else?") == ""
    }
  })
}

// Add each new way for a sign-in to end.
type Ending =
  | runs_out
  | password_changed_elsewhere
  | password_reset_here
  | disabled_for_a_while
  | signs_out_on_the_form
  | signs_out_on_another_screen
  | signs_out_in_another_tab
  | signs_out_offline
  | signs_out_while_sending
  | signs_out_while_another_tab_sends
  | signs_out_before_a_refusal

// Ends Ann's sign-in in that tab's browser, and leaves her password as it was.
fn end_sign_in(ending: Ending, ann: TestClient, tab: BrowserTab) {
  match ending {
    :runs_out => wait(15m)
    :password_changed_elsewhere =>
      signed_in("ann").send(Server.account.change_password("a-password", "a-password"))
    :password_reset_here => {
      since = checkpoint()
      anonymous().send(Server.reset.send_link("ann@example.com"))
      tab.visit("/reset#{mailed_code("ann", since)}")
      tab.type("Password", "a-password")
      tab.click("Set password")
      tab.click("Sign in with it")
    }
    :disabled_for_a_while => {
      admin = signed_in("admin")
      for person in admin.send(Server.people.list()).filter(it => it.name == "ann") {
        for is_off in [true, false] { admin.send(Server.people.set_disabled(person.id, is_off)) }
      }
    }
    :signs_out_on_the_form => {
      tab.click("C3")
      tab.click("Sign out")
    }
    :signs_out_on_another_screen => {
      tab.click("My reports")
      tab.click("Sign out")
    }
    :signs_out_in_another_tab => ann.open_tab("/reports").click("Sign out")
    :signs_out_offline | :signs_out_while_sending => {
      tab.set_network(:offline)
      if ending is :signs_out_while_sending { tab.click("Send report") }
      tab.click("Sign out")
      wait(1m)
      tab.set_network(:ok)
      wait(1m)
    }
    :signs_out_while_another_tab_sends => {
      other = ann.open_tab("/reports")
      tab.set_network(:late_request(5s))
      tab.click("Send report")
      other.click("Sign out")
      wait(1m)
    }
    :signs_out_before_a_refusal => {
      for _ in 0..30 { send_report(ann, "train", "C3", :damp) }
      tab.set_network(:late_request(5s))
      tab.click("Send report")
      tab.click("Sign out")
      wait(1m)
    }
  }
}

fn has_trace_of_report(tab: BrowserTab) -> Bool {
  areas: List<TabStorageArea> = [:local, :session, :device, :tab, :unsent]
  stored = areas.flat_map(area => tab.stored_keys(area).filter_map(key => tab.stored(area, key)))
  (stored + [tab.screen()]).any(it => it.contains("Near the fox") or it.contains("A1, B2"))
}

test "an unsent report lasts until its sender signs out, and nobody else is ever shown it" {
  set_time_limit(3m)
  play(() => {
    (_, _, ann) = (town_painter(), joined("bo"), joined("ann"))
    wait(24h * 30 - 10m)
    var tab = ann.open_tab("/walls/fox")
    begin_report(tab)
    expect has_trace_of_report(tab)
    ending = Ending.all[each(0..Ending.all.size)]
    end_sign_in(ending, ann, tab)
    if each(false, true) {
      tab.close()
      tab = ann.open_tab("/walls/fox")
    } else {
      tab.reload()
    }

    expect not has_trace_of_report(tab)
    next = each("ann", "bo")
    sign_in_by_form(tab, next, "a-password")
    is_kept = next == "ann" and not ending.name.starts_with("signs_out")
    wait(15s)
    expect has_trace_of_report(tab) == is_kept
    for address in ["/reports", "/account", "/walls", "/walls/heron", "/walls/fox"] {
      tab.visit(address)
      expect has_trace_of_report(tab) == is_kept
    }

    expect shows_report(tab) == is_kept and tab.is_visible("No squares are marked yet.") != is_kept

    // The last sign-out doesn't erase the next report.
    if not is_kept { begin_report(tab) }
    tab.reload()
    expect shows_report(tab)
  })
}

test "someone else who signs in over her open form sees none of it" {
  play(() => {
    (_, _, ann) = (town_painter(), joined("bo"), joined("ann"))
    tab = ann.open_tab("/walls/fox")
    begin_report(tab)
    end_sign_in(:password_changed_elsewhere, ann, tab)
    wait(1m)
    expect tab.is_visible("Your session has ended.") and not tab.screen().contains("Near the fox")
    sign_in_by_form(tab, "bo", "a-password")
    wait(15s)
    expect tab.is_visible("No squares are marked yet.") and not has_trace_of_report(tab)
  })
}

test "what the painter has typed in a dialog is shown to her again" {
  set_time_limit(2m)
  play(() => {
    painter = town_painter()
    repair_now(painter, "train", "A1")
    send_report(joined("ann"), "train", "A1", :peeling)
    _ = plan_repair(painter, "train", "D3", title: "Sky", day: 1)
    (address, presses, field) = each(
      ("/review/train", "A1, 1 peeling, check for moisture;Decline", "Reason"),
      ("/review/train", "B1;Plan a repair", "Name of the repair"),
      ("/review/train", "Record a check", "Reading or cause (optional)"),
      ("/review/train", "B1;Record a moisture check", "Reading or cause (optional)"),
      ("/visits/2027-03-01", "Record Sky as done", "Private note (optional)"),
      ("/visits/2027-03-01", "Rename or move Sky", "Name of the repair"),
    )

    tab = interrupted(painter, address, form => {
      click_each(form, presses)
      form.type(field, "Under the gutter")
    })

    expect tab.screen().contains("Under the gutter")
  })
}
