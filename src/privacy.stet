// Proves that the reply to a move gives away no other rabbit's secret. Nothing calls this code.
part of warren

// Two games differ only in the other rabbits' secrets, and in what those rabbits are doing.
spec fn look_alike(one: Warren, other: Warren, name: Str) -> Bool {
  one.now == other.now
    and identical(one.skulk, other.skulk)
    and identical(one.rabbits.get(name), other.rabbits.get(name))
    and one.rabbits.size == other.rabbits.size
    and every at, entry in one.rabbits.entry_list() {
      spec twin = other.rabbits.entry_list()[at]
      entry.key == twin.key and entry.value.carrots == twin.value.carrots
    }
}

// Any move gets the same reply in both games, refusals included, if the dice fall the same way.
pub fn others_secrets_change_no_reply(
  edit one: Warren,
  edit other: Warren,
  name: Str,
  move: Move,
  dice: Size,
) -> ProofOnly<Bool> fails nothing {
  proved require look_alike(one, other, name) and one.rabbits.has(name)
  claim result by { cases move }

  // The scores are the one reply that looks at every rabbit.
  prove if move is :who { one.scores() == other.scores() }
  var told = Post.new(), told_otherwise = Post.new()
  with Random = LoadedDice { dice } {
    one.play(edit told, name, move)
    other.play(edit told_otherwise, name, move)
  }

  proof_only(identical(told, told_otherwise))
}

type LoadedDice { dice: Size }

LoadedDice is Random {
  fn below(self, n: Int) -> Int {
    if n > 0 { @dice % n } else { 0 }
  }

  forward bytes
}
