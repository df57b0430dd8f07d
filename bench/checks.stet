// How a bench fails if it gets a wrong answer or takes too long.

pub data Wrong { what: Text }

pub fn check(is_right: Bool, what: Str) {
  if not is_right { fail Wrong { what } }
}

// Each timed part of a bench has ten seconds, which is enough unless it takes time for the wrong
// thing, such as all of the siblings.
pub fn check_time(took: Duration, what: Str) {
  if took >= 10s { fail Wrong { what: "the time for {what}" } }
}
