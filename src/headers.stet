// Finds the headers, footers and page numbers that a book's old pages left in its text. A header
// that stays is a nuisance, but a line that's wrongly removed is lost, so looking like a header is
// seldom enough. A line also has to recur in the way that pages do.
import ./labels { Numbered }
import ./lines { Line }
import ./sentences

// Returns the lines of the book itself, and the ones that were removed.
pub fn remove(source: [Line]) -> (List<Line>, List<Line>) {
  // The removed lines are lines of the file, each once and in order.
  claim result.1 == source.filter(line => result.1.has(line))

  // The book is every other line, once and in order.
  claim contents(result.0) == contents(source.filter(line => not result.1.has(line)))

  // A reference to a page is never removed, and nor is any of three list entries in a row.
  claim every line in result.1 { not labels.refers_to_page(line.text) }
  claim every line in result.1 { not is_wrapped_reference(source, line) }
  claim every at in 0..source.size {
    if begins_list(source, at) {
      every line in source[at..at + 3] { not result.1.has(line) }
    }
  }

  found = header_numbers(source, references_in(source))
  removed = source.filter(line => found.has(line.number))
  (without(source, found), removed)
}

spec fn is_wrapped_reference(source: [Line], line: Line) -> Bool {
  wrapped_references(source).has(line.number)
}

// Says whether the line `at` and the next two are entries of one list. A form feed ends a list,
// unless the lines on both sides have a row of dots.
spec fn begins_list(source: [Line], at: Int) -> Bool {
  0 <= at <= source.size - 3
    and (every i in at..at + 3 { labels.is_list_entry(source[i].text) })
    and every i in at + 1..at + 3 {
      if source[i].gap == :page {
        labels.has_leader(source[i - 1].text) and labels.has_leader(source[i].text)
      }
    }
}

// Removing a line changes the gap before the next one, but nothing else about it.
spec fn contents(source: [Line]) -> [(Int, [u8])] {
  source.map(line => (line.number, line.text.bytes))
}

// An old page ended wherever a line is left out.
fn without(source: [Line], numbers: Set<Int>) -> List<Line> {
  claim contents(result) == contents(source.filter(line => not numbers.has(line.number)))

  var rest = List<Line>()
  for at, line in source {
    if numbers.has(line.number) { continue }
    begins_page = at > 0 and numbers.has(source[at - 1].number)
    rest.push(Line { ..line, gap: if begins_page { :page } else { line.gap } })
  }

  rest
}

// Returns the line numbers of the headers.
fn header_numbers(source: [Line], spared: Set<Int>) -> Set<Int> {
  claim every number in result { not spared.has(number) }

  var found = find(source, spared)

  // Removing a page number shows where its page ended, which can give away a title beside it.
  found.add_all(find(without(source, found), spared))
  found
}

const shortest_list = 3

// Returns the line numbers of the book's own references to its pages, alone or in a list. Their
// numbers rise as a header's do, so they're never removed, and never count against another line.
fn references_in(source: [Line]) -> Set<Int> {
  claim every line in source {
    if is_wrapped_reference(source, line) { result.has(line.number) }
  }

  claim every line in source {
    if labels.refers_to_page(line.text) { result.has(line.number) }
  }

  claim every at in 0..source.size {
    if begins_list(source, at) {
      every line in source[at..at + 3] { result.has(line.number) }
    }
  }

  var found = wrapped_references(source), list = List<Int>()
  for at, line in source {
    invariant list.size <= at
    invariant every i in at - list.size..at { list.has(source[i].number) }
    invariant list.is_empty() or at < source.size and labels.is_list_entry(source[at].text)
    invariant every start in 0..at - list.size {
      if begins_list(source, start) {
        every i in start..start + 3 { found.has(source[i].number) }
      }
    }

    if labels.refers_to_page(line.text) { _ = found.add(line.number) }
    if not labels.is_list_entry(line.text) { continue }
    list.push(line.number)
    if source.get(at + 1) is some(next) and continues_list(line, next) { continue }
    if list.size >= shortest_list { found.extend(list) }
    list.clear()
  }

  found
}

// Returns the line numbers of the references that are wrapped across two lines. A real page number
// can follow "they came to" as well, but then it's the one that's missing among others like it.
fn wrapped_references(source: [Line]) -> Set<Int> {
  var endings = List<Size>(), others = Set<(Text, Int)>()
  for at, line in source {
    if may_end_reference(source, at) {
      endings.push(at)
    } else if form_and_number(line) is some(label) {
      _ = others.add(label)
    }
  }

  var found = Set<Int>()
  for at in endings {
    is_missing_number = form_and_number(source[at]) is some((form, number))
      and not others.has((form, number))
      and (others.has((form, number - 1)) or others.has((form, number + 1)))
    if not is_missing_number { found.extend([source[at - 1].number, source[at].number]) }
  }

  found
}

fn may_end_reference(source: [Line], at: Size) -> Bool {
  previous = source.get(at - 1) else return false
  line = source[at]
  if not labels.refers_across(previous.text, line.text) { return false }

  // With a capital, as in "Page 3", it has to run straight on from a sentence, within its page.
  not sentences.starts_with_capital(line.text)
    or line.gap == :adjacent
      and source.get(at + 1)?.gap != :page
      and sentences.starts_in_lower_case(lines.words_in(previous.text).last() else "")
}

const digits = ascii_set("0123456789")

// Returns a numbered line without its digits, and its number.
fn form_and_number(line: Line) -> (Text, Int)? {
  label = try labels.numbered(line.text)
  (line.text.trim().split_in(digits).list().join(""), Int(label.number))
}

// A footer meets a header at a page's edge, so only lines with leaders carry a list over one.
fn continues_list(entry: Line, next: Line) -> Bool {
  labels.is_list_entry(next.text)
    and (next.gap != :page or labels.has_leader(entry.text) and labels.has_leader(next.text))
}

// Where a line stands among the others.
data Spot {
  line_number: Int,
  offset: Int,  // In bytes of text.
  page: Int,
  is_at_edge: Bool,
  stands_alone: Bool,
  interrupts: Bool,  // A sentence plainly runs from the line before it to the line after.
  follows_stop: Bool,
}

fn Spot.prominence(self) -> Int {
  if @is_at_edge { 2 } else if @stands_alone { 1 } else { 0 }
}

fn spots_of(source: [Line]) -> List<Spot> {
  claim result.size == source.size
    and every at, line in source { result[at].line_number == line.number }

  is_paged = source.any(line => line.gap == :page)
  var spots = List<Spot>(), offset = 0, page = 0
  for at, line in source {
    if line.gap == :page { page += 1 }
    is_outermost = at == 0 or at + 1 == source.size
    next = source.get(at + 1)
    follows_stop = at == 0 or sentences.has_stop(source[at - 1].text)
    spots.push(Spot {
      line_number: line.number,
      offset,
      page,
      is_at_edge: line.gap == :page or next?.gap == :page or is_paged and is_outermost,
      stands_alone: line.gap != :adjacent and next?.gap != :adjacent,
      interrupts: not follows_stop and sentences.starts_in_lower_case(next?.text else ""),
      follows_stop,
    })

    offset += line.text.size
  }

  spots
}

fn find(source: [Line], spared: Set<Int>) -> Set<Int> {
  claim every number in result { not spared.has(number) }

  spots = spots_of(source)
  var numbered = List<Candidate>(), titles = Map<Text, List<Spot>>()
  for at, line in source {
    invariant every each in numbered { not spared.has(each.spot.line_number) }
    invariant every _, repeats in titles {
      every spot in repeats { not spared.has(spot.line_number) }
    }

    if spared.has(line.number) { continue }
    if labels.numbered(line.text) is some(label) and not is_in_column(source, at) {
      numbered.push(Candidate {
        spot: spots[at],
        label,
        may_be_title: labels.may_be_title(line.text),
      })
    }

    if labels.title(line.text) is some(title) { titles.get_or_insert(title, []).push(spots[at]) }
  }

  var found = page_numbers(without_rivals(numbered))
  for title, repeats in titles { found.extend(running_title(title, repeats)) }

  found
}

// Says whether the line is one of a column of figures.
fn is_in_column(source: [Line], at: Size) -> Bool {
  any lower in max(at, 1)..min(at + 2, source.size) {
    source[lower].gap == :adjacent
      and source[lower - 1..lower + 1].all(line => labels.has_only_figures(line.text))
  }
}

// The least text that a page holds, and the most that a few pages do, in bytes.
const shortest_page = 150
const longest_stride = 20_000

// Pages that were typed on a fixed number of lines have at least this many. Stanzas have fewer.
const shortest_typed_page = 30

fn is_evenly_spaced(spots: [Spot]) -> Bool {
  if spots.size < 3 { return false }
  step = spots[1].line_number - spots[0].line_number
  step >= shortest_typed_page
    and every i in 1..spots.size { spots[i].line_number - spots[i - 1].line_number == step }
}

data Candidate { spot: Spot, label: Numbered, may_be_title: Bool }

// A page has one number. So of two like lines that are near each other, this drops the one that
// stands out less, unless it says "page".
fn without_rivals(candidates: [Candidate]) -> List<Candidate> {
  claim every each in result { candidates.has(each) }

  var lesser = Set<Int>(), latest = Map<(Text, Int), Spot>()
  for each in candidates {
    key = (copy each.label.title, Int(each.label.number))
    if latest.get(key) is some(earlier) and each.spot.offset - earlier.offset <= longest_stride {
      if earlier.prominence() < each.spot.prominence() { _ = lesser.add(earlier.line_number) }
      if earlier.prominence() > each.spot.prominence() { _ = lesser.add(each.spot.line_number) }
    }

    latest[key] = each.spot
  }

  candidates.filter(each => each.label.says_page or not lesser.has(each.spot.line_number))
}

fn page_numbers(candidates: [Candidate]) -> Set<Int> {
  claim every number in result { candidates.any(each => each.spot.line_number == number) }

  var found = Set<Int>()
  for run in rising_runs(candidates) {
    if is_page_numbering(run) { found.extend(run.map(each => each.spot.line_number)) }
  }

  // A short chapter's title may head just one page, whose number fits in with its neighbors'.
  var strays = List<Int>()
  for i, each in candidates {
    fits_in = candidates.get(i - 1) is some(before)
      and found.has(before.spot.line_number)
      and Int(before.label.number) + 1 == each.label.number
      and each.spot.offset - before.spot.offset <= longest_stride
      and (is_set_alike(before, each) or is_on_next_page(before, each))
      and candidates[i + 1..].first_where(next => found.has(next.spot.line_number))?.label.number
        != each.label.number
    is_plain = each.label.says_page and each.label.title.is_empty() and each.spot.stands_alone
    if fits_in or is_plain { strays.push(each.spot.line_number) }
  }

  found.extend(strays)
  found
}

fn is_set_alike(header: Candidate, other: Candidate) -> Bool {
  header.label.is_spread
    and other.label.is_spread
    and other.may_be_title
    and other.spot.prominence() >= header.spot.prominence()
}

// Groups the lines that have the same words and numbers that rise. They may rise by up to four,
// since a title is often on every other page, and a chapter's first page has none.
fn rising_runs(candidates: [Candidate]) -> List<List<Candidate>> {
  claim every run in result { run.all(each => candidates.has(each)) }

  var runs = List<List<Candidate>>(), run_ending_with = Map<(Text, Bool, Int), Int>()
  for each in candidates {
    (title, says_page, number) = (each.label.title, each.label.says_page, Int(each.label.number))
    earlier =
      [1, 2, 3, 4].filter_map(step => run_ending_with.get((title, says_page, number - step)))
    nearest = earlier.first_where(at => {
      last = runs[at][runs[at].size - 1]
      last.label.number < number and each.spot.offset - last.spot.offset <= longest_stride
    })

    at = nearest else runs.size
    if at == runs.size { runs.push([]) }
    runs[at].push(each)
    run_ending_with[(title, says_page, number)] = at
  }

  runs
}

// Numbered poems or chapters rise too. But they don't keep pace with the pages, and they never
// interrupt a sentence.
fn is_page_numbering(run: [Candidate]) -> Bool {
  var certain = 0, likely = 0
  for i in 1..run.size {
    (before, each) = (run[i - 1], run[i])
    is_far = each.spot.offset - before.spot.offset >= shortest_page
    if each.label.says_page or is_on_next_page(before, each) {
      certain += 1
    } else if is_far and (each.label.is_spread or each.spot.interrupts) {
      likely += 1
    }
  }

  steps = run.size - 1
  certain > 0 and certain * 2 >= steps
    or steps >= 2 and (certain + likely) * 3 >= steps
    or is_evenly_spaced(run.map(each => each.spot))
}

fn is_on_next_page(before: Candidate, after: Candidate) -> Bool {
  pages_on = after.spot.page - before.spot.page
  before.spot.is_at_edge
    and after.spot.is_at_edge
    and 0 < pages_on <= Int(after.label.number) - Int(before.label.number)
}

// Returns which of the repeats of one line are page headers. A speaker's name or a refrain is at a
// page's edge only by chance, and so only now and then.
fn running_title(title: Str, repeats: [Spot]) -> List<Int> {
  claim every number in result { repeats.any(spot => spot.line_number == number) }

  // One that ends like a sentence has to give itself away, by turning up inside others.
  interrupts_often =
    labels.is_in_title_case(title) and repeats.count(spot => spot.interrupts) * 3 >= repeats.size
  if labels.is_prose(title) and not interrupts_often { return [] }

  at_edges = repeats.filter(spot => spot.is_at_edge)
  alone = repeats.filter(spot => spot.stands_alone)
  keeps_to_edges = at_edges.size * 3 >= repeats.size * 2
    and any i in 2..at_edges.size { at_edges[i].page - at_edges[i - 2].page <= 4 }

  headers = if keeps_to_edges {
    at_edges
  } else if interrupts_often and alone.size >= 3 or is_evenly_spaced(alone) {
    alone
  } else {
    return []
  }

  // The first time that it appears, it may be the real title of a story or a chapter.
  headers
    .filter(spot => spot.line_number != repeats[0].line_number or not spot.follows_stop)
    .map(spot => spot.line_number)
}
