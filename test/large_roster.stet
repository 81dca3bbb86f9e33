// Checks that a roster of 10,000 is answered within a second, when all eleven languages are needed.
import spotter { Conversation, Counselor, Model, Sample }
import ../made_up

// Goes round and round every set of one to `most` languages.
fn roster_of(languages: [Text], most: Int) -> List<Counselor> {
  var sets: List<List<Text>> = [[]]
  for language in languages {
    sets.append(sets.filter(set => set.size < most).map(set => set + [language]))
  }

  List.filled_by(10_000, i => Counselor {
    name: "Counselor {i}",
    languages: sets[1 + i % (sets.size - 1)],
  })
}

fn main() {
  languages = made_up.languages()
  samples = languages.map(each => Sample { language: each.name, text: each.text(1000, 0) })
  model = Model.train(samples)
  var conversation = Conversation.new(model)
  _ = conversation.push(languages.map(each => each.text(20, 1)).join(". "))
  _ = conversation.finish()

  // The last roster has every set that there is, which is the most work.
  for (most, team_size) in [(1, 11), (3, 4), (10, 2), (11, 1)] {
    roster = roster_of(model.languages, most)
    start = Clock.monotonic()
    answer = conversation.route(roster)
    taken = Clock.monotonic() - start
    Console.print("up to {most} languages each: a team of {answer.team.size} in {taken}")
    if answer.needed.size != 11 or not answer.missed.is_empty() {
      panic("all eleven should be read")
    }

    if answer.team.size != team_size { panic("the team should have {team_size} members") }
    if taken > 1s { panic("the answer took {taken}") }
  }
}
