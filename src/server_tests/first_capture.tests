// The session that README.md shows a newcomer. Change the two together.
import server/scenarios
import ../main { receive, secret_in, send, with_server }

with scenarios

test "a first capture goes just as README.md shows, but for the home and the dread" {
  with_server(() => {
    var session = receive("a")
    for line in ["Hazel", "raid manor 10"] { session += "> {line}\n" + send("a", line) }
    (home, dread) = secret_in(session)
    session += receive("a", 5s)
    for line in ["beg {home}", "bolt"] { session += "> {line}\n" + send("a", line) }
    expect session == """
      ANYWHERE BUT THE BRIARS
      Steal carrots, get caught, and talk the fox into throwing you home.
      What's your name, rabbit?
      > Hazel
      Welcome, Hazel. You're at home in the {home}, and you dread the {dread}.
      Try: raid manor 10. Or type help.
      > raid manor 10
      You creep into the manor garden for 10 carrots...
      SNAP! Reynard has you by the ears. He always liked to hear a rabbit beg.
      "Now, where would you hate to be thrown?" He eyes the briars, bog, nettles, scree, gorse, thistles.
      You have 30s to beg, boast or shrug, as in: beg bog boast gorse
      Need longer? Type stall, once, for 15s more.
      > beg {home}
      "Anywhere but there? Then there it is," says Reynard, and flings you into the {home}.
      Home sweet home! But Reynard is watching. You have 15s to choose:
        bolt   keep 10 carrots, and let him see that he's been had
        howl   give up your haul and a turn, and he'll think that you hate it here
        taunt  make it 20 carrots, and spoil begging for the whole warren
      > bolt
      You bolt, and Reynard sees that he's been had. You bring home 10 carrots, and have 10.

      """
  })
}
