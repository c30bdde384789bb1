fn printed(outcome: Outcome) -> Text { "{outcome}" }

test printed {
  :ignored                      => "ignored"
  :handled                      => "handled"
  :sorted                       => "sorted"
  :resized("Zip")               => `resized("Zip")`
  :moved(`12" pipe`)            => `moved("12\" pipe")`
  :hid("Jan")                   => `hid("Jan")`
  :collapsed("Q1")              => `collapsed("Q1")`
  :expanded("Q1")               => `expanded("Q1")`
  :refused(:not_visible("Jan")) => "refused(Jan isn't visible)"
}
