// Signing out erases the account's unsent reports, since the device may be a shared one. Stet's
// `erase_unsent_at_sign_out` would do that too, but also when a session just ends.

const has_signed_out = "has-signed-out"

pub fn sign_out() {
  erase_unsent()
  _ = Storage.set(:unsent, has_signed_out, "yes")
  Server.sign_out("/")
}

// A report that's on its way at a sign-out is stored again if it's then refused.
task finish_erasing {
  if Storage.get(:unsent, has_signed_out) is not none { erase_unsent() }
}

fn erase_unsent() {
  for key in Storage.keys(:unsent) { _ = Storage.set(:unsent, key, none) }
}
