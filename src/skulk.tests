// The foxes of a game that has made this many stories, all of them forgotten by now.
pub fn after_stories(story_count: Int) -> Skulk { Skulk { ..Skulk.new(), story_count } }
