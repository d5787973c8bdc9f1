// The clause whose marks stand out on the timelines.
import ./desk

var hovered: Size? = none

// A card can be removed from under the pointer without ever hearing it leave.
pub live clause: Size? = if @hovered is some(position) and position < desk.clauses.size {
  position
} else {
  desk.open_clause
}

pub fn hover(position: Size?) { @hovered = position }
