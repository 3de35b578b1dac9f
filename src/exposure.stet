// Proves that an exposed rumour has no part in a fox's choice. Nothing calls this code.
part of mind

// A fox who has seen through a rumour throws any rabbit just where he would if he'd never heard it.
pub proof fn exposed_rumours_make_no_difference(
  lied_to: Mind,
  spared: Mind,
  rumour: Story,
  rabbit: Str,
  plea: Plea,
  roll: Roll,
) {
  require differ_by_exposed_rumour(lied_to, spared, rumour)

  claim lied_to.heeded(plea) == spared.heeded(plea)
  claim lied_to.choose(rabbit, plea, roll) == spared.choose(rabbit, plea, roll)

  other_stories_are_shared(lied_to, spared, rumour)
  prove every manner: Manner { lied_to.is_spoiled(manner) == spared.is_spoiled(manner) }
  prove every ground: Ground {
    lied_to.guess(rabbit, plea, ground) == spared.guess(rabbit, plea, ground)
  } by {
    guesses_agree(lied_to, spared, rumour, rabbit, plea, ground)
  }
}

spec fn differ_by_exposed_rumour(lied_to: Mind, spared: Mind, rumour: Story) -> Bool {
  lied_to.stories.get(rumour.id) == rumour
    and not lied_to.believes(rumour)
    and spared.hunch == lied_to.hunch
    and spared.stories.values() == lied_to.stories.values().filter(story => story != rumour)
}

proof fn other_stories_are_shared(lied_to: Mind, spared: Mind, rumour: Story) {
  require differ_by_exposed_rumour(lied_to, spared, rumour)

  claim every id, story in spared.stories { lied_to.stories.get(id) == story }
  claim every id, story in lied_to.stories { story == rumour or spared.stories.get(id) == story }
}

proof fn guesses_agree(
  lied_to: Mind,
  spared: Mind,
  rumour: Story,
  rabbit: Str,
  plea: Plea,
  ground: Ground,
) {
  require differ_by_exposed_rumour(lied_to, spared, rumour)

  claim lied_to.guess(rabbit, plea, ground) == spared.guess(rabbit, plea, ground)

  other_stories_are_shared(lied_to, spared, rumour)
  known = lied_to.stories.values()
  manner = plea.manner(ground)
  prove every story in known {
    is_exposed(story, lied_to.stories) == is_exposed(story, spared.stories)
  }

  totals_agree(
    known,
    rumour,
    story => lied_to.bears_on_trust(story, manner),
    story => spared.bears_on_trust(story, manner),
  )
  totals_agree(
    known,
    rumour,
    story => lied_to.bears_on(story, rabbit, ground),
    story => spared.bears_on(story, rabbit, ground),
  )
}

proof fn totals_agree(
  known: [Story],
  rumour: Story,
  counts: fn(Story) -> Bool,
  still_counts: fn(Story) -> Bool,
) {
  require not counts(rumour), every story in known { counts(story) == still_counts(story) }

  spec rest = known.filter(story => story != rumour)
  claim rest.count(story => still_counts(story)) == known.count(story => counts(story))
  claim rest.sum(story => if still_counts(story) { rated(story) } else { 0 })
    == known.sum(story => if counts(story) { rated(story) } else { 0 })
}
