// The email that tells someone what came of their reports. It's queued in the change that answers
// them, so it's saved exactly when they are, and it's sent in the background.
import error
import json { Json }
import settings { Given }
import smtp
import time
import server/backend { ServerZone, Staff, Tx }
import server/jobs
import server/mail
import ../share/grid { labels }
import ./mail_settings
import ./mail_settings { Mailing }
import ./news
import ./news { Line, ReportNews }
import ./state { ReportKey, Reports, database }

// It has its own copy of the news, since only a painter or a report's sender may open the report,
// and every try has to send the same email.
data Letter { member_id: Text, wall_name: Text, reports: List<ReportNews> }

Letter is Json { is_saved = true }

data Letters {}

Letters is jobs.Queue {
  name = "news"
  Value = Letter
}

// Call this in the change that has just answered these reports, which are all of one wall.
pub fn queue(
  edit tx: Tx,
  staff: Staff,
  earlier: Reports,
  later: Reports,
  answered: [ReportKey],
  wall_name: Str,
) {
  proved require every key: ReportKey {
    answered.has(key) == news.is_newly_answered(earlier, later, staff, key)
  }

  // Each email has just its own reader's news, and none is empty or for a disabled account.
  claim before post(_, letter) {
    news.is_news_for(earlier, later, staff, letter.member_id, letter.reports)
      and not letter.reports.is_empty()
      and letter.wall_name == wall_name
      and (old tx).members.get(letter.member_id)?.disabled == false
  }

  // Nobody gets two.
  claim before post(_, letter) {
    every post(_, other) returned _ { other.member_id != letter.member_id }
  }

  // Everyone who was answered and isn't disabled gets one, unless there's no mail set up.
  claim every key in answered {
    if (old tx).members.get(key.0)?.disabled == false {
      any post(_, letter) returned _ { letter.member_id == key.0 }
        or any Given<Mailing>.get returned mailing { not mailing.is_set_up }
    }
  }

  if not Given<Mailing>.get().is_set_up { return }
  keys = Set.of(answered)
  for member_id in Set.of(answered.map(key => key.0)) {
    if tx.members.get(member_id) is some(member) and not member.disabled {
      reports = news.for_sender(earlier, later, staff, keys, member_id)
      post(edit tx, Letter { member_id, wall_name, reports })
    }
  }
}

fn post(edit tx: Tx, letter: Letter) { Letters {}.add(edit tx, letter.member_id, letter) }

// Sends the queued emails until the server stops.
pub fn send_queued() {
  options = jobs.Options { give_up: :after(72h), try_timeout: mail.try_timeout }
  Letters {}.run_calls(database, :one_peer, send, options: options)
}

// If this fails, it's called again later.
fn send(job: jobs.Job<Letter>) {
  (letter, mailer) = (job.value, mail_settings.mailer())
  member = database.members().get(letter.member_id)
    else fail jobs.give_up(error.other("the account is gone"))
  address = smtp.Address.parse_international(member.name)
    else fail jobs.give_up(error.other("the account's address can't be mailed"))
  message = smtp.Mail {
    sender: smtp.Mailbox { name: "", address: mailer.sender },
    to: [smtp.Mailbox { name: "", address }],
    subject: "News of your report: {letter.wall_name}",
    text: letter.text(mail_settings.site_url(), backend.server_zone()),
  }

  // With the time of the answer, a mailbox can put emails that were delayed back in order.
  verdict = mail.try_send_smtp(mailer.relay, job.idempotency_key, message, date: job.added_at)

  // The queue would give up at once, but a full mailbox or a spent quota is refused this way too.
  if verdict is :give_up(refusal, _) { fail error.other("{refusal}") }
  jobs.require_sent(verdict)
}

fn Letter.text(self, site_url: Href, zone: ServerZone) -> Text {
  var text = "Thank you for reporting damage to {@wall_name}.\n"
  for report in @reports {
    link: Href = "{site_url}/reports/{report.number}"
    text.add("\nReport {report.number}\n")
    for line in report.lines {
      text.add("{labels(line.squares)}: {answer_text(line, zone)}\n")
    }

    text.add(
      "This report is {if report.is_closed { "now closed" } else { "still open" }}.\n{link}\n"
    )
  }

  text
}

fn answer_text(line: Line, zone: ServerZone) -> Text {
  match line.outcome {
    :repaired(at, _) => "Repaired on {date_text(at, zone)}"
    :cleaned(at, _) => "Repaired by cleaning on {date_text(at, zone)}"
    :declined(at, reason) => "Declined on {date_text(at, zone)}\nReason: {reason}"
    :waiting => panic("a square that's waiting isn't news")
  }
}

fn date_text(at: Moment, zone: ServerZone) -> Text {
  date = zone.to_local(at).date
  "{time.month_names[date.month - 1]} {date.day}, {date.year}"
}
