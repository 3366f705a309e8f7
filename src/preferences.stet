// How the reader likes his pages, and how many he can manage.
import ./pages { Paper, Style, TypeSize, Width }

const longest = 2000

pub type PageCount = Int where 1 <= it <= longest / 2, "has to be from 1 to 1000"

// A sitting's length, which includes its recap.
pub type HalfPages = Int where 1 <= it <= longest

pub data Preferences { style: Style = Style {}, length: HalfPages = 8 }

pub type Change = size(TypeSize) | width(Width?) | paper(Paper) | pages(PageCount) | tired | rested

pub fn Preferences.apply(edit self, change: Change) {
  // Tiredness always shortens a sitting, down to half a page, and never makes the type smaller.
  claim if change == :tired {
    @style == old @style and (@length < old @length or @length == 1)
  }

  match change {
    :size(size) => @style.size = size
    :width(width) => @style.width = width
    :paper(paper) => @style.paper = paper
    :pages(count) => @length = 2 * count
    // Adding a third makes up for taking off a quarter.
    :tired => if @length > 1 { @length -= max(@length / 4, 1) }
    :rested => @length = min(@length + max(@length / 3, 1), longest)
  }
}

pub fn Preferences.rows(self) -> Int { (@length * @style.rows_per_page()).ceil_div(2) }

pub fn Preferences.describe(self) -> Text {
  length = match @length {
    1 => "half a page"
    _ if @length % 2 == 1 => "{@length / 2} and a half pages"
    else => (@length / 2).with_noun("page", "pages")
  }

  width = if @style.width is some(most) { "at most {most} characters a line" } else { "full width" }
  "Up to {length} a sitting.\n{@style.size} point type on {@style.paper.title} paper, {width}."
}

test "tiredness shortens a sitting step by step, and rest restores it" {
  var preferences = Preferences {}, lengths = List<Int>()
  for step in 0..13 {
    preferences.apply(if step < 7 { :tired } else { :rested })
    lengths.push(preferences.length)
  }

  expect lengths == [6, 5, 4, 3, 2, 1, 1, 2, 3, 4, 5, 6, 8]
}

expect Preferences { length: 1 }.describe().starts_with("Up to half a page a sitting.")
expect Preferences { length: 5 }.describe().starts_with("Up to 2 and a half pages a sitting.")
