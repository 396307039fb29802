// Which turning a plain left or right takes where a street forks, as she sees it on the screen.
import ./learners { halves, setting_off_in }
import ./towns { fork_town, loop_town }

test "a gentle fork to the left can be called left, and so can one that doubles back" {
  var learner = setting_off_in(fork_town(each("-70 400", "-70 0")))
  review = learner.press("north High Street\rleft Mill Lane\r\r")
  expect review.contains("Route accepted. No extra distance.") and not review.contains("Practise")
}

test "a fork to the left can't be called right, whether it's gentle or doubles back" {
  var learner = setting_off_in(fork_town(each("-70 400", "-70 0")))
  screen = learner.press("north High Street\rright Mill Lane\r")
  expect screen.contains("Mill Lane doesn't go right from there.")
  expect learner.recital().slips.keys() == [1]
}

test "a sign bans a gentle fork like any other turning" {
  var learner = setting_off_in(fork_town() + "no-turn: a b d")
  screen = learner.press("north High Street\rleft Mill Lane\r")
  expect screen.contains("A sign bans that turn into Mill Lane.")
  expect learner.recital().trip.route == [1]
}

test "a gentle fork is passed for a plain left turn into the same street" {
  var learner = setting_off_in(
    fork_town() + """
      junction e: 0 600
      junction f: -200 600
      street High Street: c e
      street Mill Lane: e f
      """
  )
  expect learner.press("north High Street\rleft Mill Lane\r").contains("800 m so far")
  expect learner.recital().trip.route == [1, 2, 4, 5]
}

test "a gentle fork is taken when a sign forbids the plain left turn further on" {
  mill_lane = each("one-way Mill Lane: b d c", "street Mill Lane: b d c\nno-turn: b c d")
  var learner = setting_off_in(loop_town(mill_lane))
  expect learner.press("east High Street\rleft Mill Lane\r").contains("You've arrived")
  review = learner.press("\r")
  expect review.contains("Your route: 627 m") and review.contains("No extra distance.")
  expect not review.contains("Practise")
  expect halves(review).1.contains("east High Street, ahead Mill Lane")
}

test "with no legal turning on that side, the sign at the plain one refuses her" {
  (ban, keys, at) = each(("", "ahead\r", 2), ("\nno-turn: a b d", "", 1))
  var learner = setting_off_in(loop_town("one-way Mill Lane: b d c{ban}"))
  screen = learner.press("east High Street\r{keys}left Mill Lane\r")
  expect screen.contains("No entry: Mill Lane is one-way against you.")
  expect learner.recital().trip.position.at == at and learner.recital().slips.has(2)
}

test "a plain left turn that's legal still comes before the gentle fork" {
  var learner = setting_off_in(loop_town("street Mill Lane: b d c"))
  learner.press("east High Street\rleft Mill Lane\r")
  expect learner.recital().trip.route == [1, 2, 3]
  expect learner.press("\r").contains("Extra distance: 123 m.")
}
