// How the ranked options do by each member's own weights.
import ./group { Group, Voice }
import ./ranking { are_sized, rank }
import ./scores { Option }
import ./totals

pub data Vote { total: Text, is_first: Bool }

// `votes` has one for each of the group's voices.
pub data Row { option: Text, firsts: Int, votes: List<Vote> }

pub fn rows(options: [Option], found: Group) -> List<Row> {
  require are_sized(options, found.weights)
  spec ranked = rank(options, found.weights)
  claim never panics
  claim terminates

  // Each ranked option has one row, in the group's order.
  claim result.size == ranked.size
  claim every at, row in result {
    row.option == options[ranked[at].option].name
      and row.votes.size == found.voices.size
      and row.firsts == row.votes.count(vote => vote.is_first)
      and (every column, voice in found.voices {
        is_vote_of(voice, ranked[at].option, options, row.votes[column])
      })
  }

  prove every voice in found.voices { are_sized(options, voice.weights) }
  columns = found.voices.map(voice => rank(options, voice.weights))
  rank(options, found.weights).map(shared => {
    votes = List.filled_by(columns.size, at => {
      own = columns[at].first_where(it => it.option == shared.option)
        else panic("the same options are ranked by any weights")
      Vote { total: totals.write(own.total, found.voices[at].weights), is_first: own.place == 1 }
    })

    Row { option: options[shared.option].name, firsts: votes.count(vote => vote.is_first), votes }
  })
}

spec fn is_vote_of(voice: Voice, option: Size, options: [Option], vote: Vote) -> Bool {
  any own in rank(options, voice.weights) {
    own.option == option
      and vote.total == totals.write(own.total, voice.weights)
      and vote.is_first == (own.place == 1)
  }
}
