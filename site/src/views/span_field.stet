// A clause's limit on attempts or days overdue, as a slider whose top stands for "no limit".
import widgets/range_slider { Range }
import ../rules/clause { Days, Span }
import ./touch_slider { TouchSlider }

pub view SpanField(label: Str, words: Str, span: Span, least: Days, most: Days, on.slide: Span) {
  <TouchSlider
    class="span-field"
    label={label}
    range={thumbs(span, least, most)}
    least={least}
    most={most}
    on.slide={on.slide(moved_to(value, span, least, most))}
  >
    <span>{label}</span>
    <output>{words}</output>
  </TouchSlider>
}

fn thumbs(span: Span, least: Days, most: Days) -> Range {
  Range { low: span.from.clamp(least, most), high: (span.to else most).clamp(least, most) }
}

// A file may have limits that are beyond the slider, so an end that hasn't moved is kept.
fn moved_to(range: Range, span: Span, least: Days, most: Days) -> Span {
  before = thumbs(span, least, most)
  from = if range.low == before.low { span.from } else { range.low }
  to: Days? = if range.high == before.high {
    span.to
  } else if range.high < most {
    range.high
  } else {
    none
  }

  Span { from, to }
}
