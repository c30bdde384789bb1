fn printed(outcome: Outcome) -> Text { "{outcome}" }

test printed {
  :ignored                      => "ignored"
  :handled                      => "handled"
  :sorted                       => "sorted"
  :resized("Zip")               => `resized("Zip")`
  :moved(`12" pipe`)            => `moved("12\" pipe")`
  :hid("Jan")                   => `hid("Jan")`
  :refused(:not_visible("Jan")) => "refused(Jan isn't visible)"
}
