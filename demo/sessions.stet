// The session store that README.md shows. The tests fail if the two differ.

import fairmap { FairMap }

// An owner is a site, a key is a session's token, and a value is its user. Times are in seconds.
type Sessions = FairMap<Text, Text, Text>

fn clean_up(user: Str) { Console.print("closed {user}'s session") }

fn catch_up(edit sessions: Sessions, time: Int) {
  for gone in sessions.advance(time) { clean_up(gone.entry.value) }
}

fn sign_in(edit sessions: Sessions, time: Int, site: Str, token: Str, user: Str) {
  catch_up(edit sessions, time)
  match sessions.insert(site, token, user, weight: 1, lifetime: 3600, idle: 600) {
    :stored(evicted, replaced) => {
      for gone in evicted { clean_up(gone.entry.value) }
      if replaced is some(entry) { clean_up(entry.value) }
    }
    :refused(_, value) => clean_up(value)
  }
}

fn serve(edit sessions: Sessions, time: Int, site: Str, token: Str) {
  catch_up(edit sessions, time)
  Console.print(if sessions.touch(site, token) { "welcome back" } else { "please sign in" })
}

fn main() {
  var sessions = Sessions.new(budget: 1000)
  sessions.set_owner("shop", share: 500)
  sign_in(edit sessions, 0, "shop", "t1", "ann")
  sign_in(edit sessions, 0, "shop", "t2", "bob")
  serve(edit sessions, 500, "shop", "t1")
  serve(edit sessions, 700, "shop", "t2")
}
