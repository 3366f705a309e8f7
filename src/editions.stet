// Matches two versions of a book's words, to carry a place from the old one to the new.
import diff
import ./book { Word }
import ./sentences

// `size` words that are at `before` in the old version and at `after` in the new.
data Run { before: Size, after: Size, size: Size }

fn Run.end(self) -> Int { @before + @size }

// Returns where an old position is in the new version, or the nearer end if it's outside this run.
fn Run.carry(self, place: Int) -> Int { @after + (place - @before).clamp(0, @size) }

pub type Alignment { runs: List<Run>, new_words: [Word], pub readonly shared_words: Int }

// Fewer words than this can match by chance.
const shortest_run = 4

// Up to this many words, replaced by as many others, are taken for a correction.
const longest_correction = 3

// How far from a place its surroundings reach, in words.
const reach = 100

pub fn align(old_words: [Text], new_words: [Word]) -> Alignment {
  before = old_words.map(word => sentences.plain(word))
  after = new_words.map(word => sentences.plain(word.text))
  shortest = min(shortest_run, min(before.size, after.size))
  runs = bridge_corrections(matching_runs(before, after).filter(run => run.size >= shortest))
  var widened = without_echoes(runs.map(run => widen(run, before, after)))
  for i in 1..widened.size {
    part_at_sentence(edit widened[i - 1], edit widened[i], new_words)
  }

  Alignment { runs: widened, new_words, shared_words: runs.sum(run => run.size) }
}

fn matching_runs(before: [Text], after: [Text]) -> List<Run> {
  var runs = List<Run>()
  for change in diff.items(before, after) {
    if change is :same(old_at, new_at) { add_match(edit runs, old_at, new_at) }
  }

  runs
}

fn add_match(edit runs: List<Run>, old_at: Size, new_at: Size) {
  if edit runs.last() is some(run) and run.end() == old_at and run.after + run.size == new_at {
    run.size += 1
  } else {
    runs.push(Run { before: old_at, after: new_at, size: 1 })
  }
}

fn bridge_corrections(runs: [Run]) -> List<Run> {
  var bridged = List<Run>()
  for run in runs {
    if edit bridged.last() is some(last)
        and run.before - last.before == run.after - last.after
        and run.before - last.end() <= longest_correction {
      last.size = run.end() - last.before
    } else {
      bridged.push(run)
    }
  }

  bridged
}

// Words beside an edit may belong to the run on either side of it, as when two sentences begin
// alike and one is deleted. A diff picks one side, and this gives them to both.
fn widen(run: Run, before: [Text], after: [Text]) -> Run {
  var left = 0, size = run.size
  while left < min(reach, min(run.before, run.after))
      and before[run.before - left - 1] == after[run.after - left - 1] {
    left += 1
  }

  while size < min(run.size + reach, min(before.size - run.before, after.size - run.after))
      and before[run.before + size] == after[run.after + size] {
    size += 1
  }

  Run { before: run.before - left, after: run.after - left, size: left + size }
}

// Drops each run whose words all belong to a longer one beside it, since it matched by chance.
fn without_echoes(runs: [Run]) -> List<Run> {
  var kept = List<Run>()
  for i, run in runs {
    neighbors = runs[max(i - 1, 0)..min(i + 2, runs.size)]
    is_echo = neighbors.any(other => {
      other.size > run.size
        and other.after <= run.after
        and run.after + run.size <= other.after + other.size
    })

    if not is_echo { kept.push(run) }
  }

  kept
}

// If a sentence ends among the words that two runs both have, that's where the edit was made.
fn part_at_sentence(edit first: Run, edit second: Run, new_words: [Word]) {
  overlap = max(first.end() - second.before, first.after + first.size - second.after)
  if overlap >= min(first.size, second.size) { return }
  for given_up in 0..=overlap {
    if book.can_stop_at(new_words, first.after + first.size - given_up) {
      first.size -= given_up
      lost = overlap - given_up
      second = Run {
        before: second.before + lost,
        after: second.after + lost,
        size: second.size - lost,
      }

      return
    }
  }
}

// Says whether any of the words around an old place are in the new version.
pub fn Alignment.has_surroundings(self, place: Size) -> Bool {
  @runs.any(run => run.before - reach < place < run.end() + reach)
}

// Returns the place just after the last word that was read and is still there, so that whatever has
// been put in at the place gets read. Where there's doubt, it returns the earlier place.
pub fn Alignment.carry(self, place: Size) -> Size {
  // No unread word that was matched in the new version is left behind the reader.
  claim every run in @runs {
    every i in 0..run.size {
      if run.before + i >= place { result <= run.after + i }
    }
  }

  claim if place == 0 { result == 0 }

  var earliest = @after_last_read(place)
  for run in @runs {
    if run.end() > place { earliest = min(earliest, run.carry(place)) }
  }

  earliest
}

// If the words just before the place were rewritten, their sentence counts as unread.
fn Alignment.after_last_read(self, place: Size) -> Size {
  behind = @runs.filter(run => run.before <= max(place - shortest_run, 0) and run.before < place)
  nearest = behind.min_by(run => (max(place - run.end(), 0), run.carry(place))) else return 0
  carried = nearest.carry(place)
  if nearest.end() >= place { carried } else { book.sentence_start(@new_words, carried) }
}
