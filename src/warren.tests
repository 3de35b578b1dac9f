import ./command
import ./prose

fn warren_of(names: [Str]) -> Warren {
  var warren = Warren.new(), post = Post {}
  for name in names { expect warren.join(edit post, name) }
  warren
}

fn text_for(post: Post, name: Str) -> Text {
  post.letters
    .filter(letter => letter.to == name)
    .map(letter => prose.of_news(letter.news))
    .join("\n")
}

// Plays a line as this rabbit's player, and returns what that player is told.
fn Warren.send(edit self, name: Str, line: Str) -> Text {
  var post = Post {}
  :play(move) = command.parse(line) else panic("that isn't a move")
  @play(edit post, name, move)
  text_for(post, name)
}

// Lets time pass, and returns what this rabbit's player is told meanwhile.
fn Warren.wait(edit self, name: Str, seconds: Int) -> Text {
  var post = Post {}
  for _ in 0..seconds { @tick(edit post) }
  text_for(post, name)
}

test "a raid takes five seconds, in which the rabbit can't start another" {
  var warren = warren_of(["Hazel", "Fiver"])
  expect warren.send("Hazel", "raid mill 3") == "You creep into the mill garden for 3 carrots..."
  expect warren.wait("Hazel", 4) == ""
  expect warren.send("Hazel", "raid abbey") == "Not now. You're raiding the mill garden (1s)."
  expect warren.wait("Hazel", 1) == "Rufus never sees you. You bring home 3 carrots, and have 3."
  expect warren.send("Fiver", "who") == "Hazel            3 carrots\nFiver            0 carrots"
}
