// What `help` and the prompt tell a player.
import ./typing { reply_to, unwrapped }

test "help gives both ceilings, and says that gas is lost there" {
  said = unwrapped(reply_to(1, "help"))
  expect said.contains("ceiling is 4,900 m, or 3,500 m without the furs. Gas is lost there")
}

test "help says that test balloons aren't ballast, and fits a terminal" {
  said = reply_to(1, "help")
  expect said.contains("Test balloons aren't ballast")
  expect said.lines().all(line => line.size <= 80)
}

test "help explains plot, p and the x, and the prompt lists plot after wait" {
  said = unwrapped(reply_to(1, "help"))
  expect said.contains("plot try a plan on paper, as in plot drop 10, wait, vent 5")
  expect said.contains("w, p, l and m are short for drop, vent, test, wait, plot, look and map.")
  expect said.contains("An x on its chart is her place after each hour.")
  expect reply_to(1, "") == "Your orders? (drop, vent, test, wait, plot, map, load, log, help)\n"
}

test "help explains the count of a wait, and when it ends early" {
  said = unwrapped(reply_to(1, "help"))
  expect said.contains("wait 3 fly three watches, or any number from 1 to 6")
  expect said.contains("If it began with no warning, it stops as soon as there's one.")
  expect said.contains("A wait in a plan takes no count.")
}
