import test_tabs { css }
import ./page_helpers { open_game }
import ./rules/fixtures { game_with, tv }

with test_tabs

test "How to play gives the rules' figures" {
  tab = open_game(game_with([tv(); 6], night: 5))
  tab.click("How to play")
  sentences: List<Text> = [
    "A coach party pays $4 a screen if they all work, a film crew $6 if they're flawless, and a collectors' club $10 if they work and are of its make.",
    "If not, you lose the deposit and two stars.",
    "Each is for a block of screens, width by height, two to four nights ahead.",
    "At 60% a part is tired, which shows, and at 100% it's dead, which puts its screen out.",
  ]

  expect sentences.filter(sentence => not tab.has_text(css("dialog"), sentence)) == []
}
