// The few shapes that the sheet is drawn with. Their looks are in style.html.
import markup
import unicode

pub fn number(value: F64) -> Text { value.to_fixed(1).trim_suffix(".0") }

// The outline of a <path>.
pub type Outline { steps: Text = "" }

pub fn Outline.new() -> Outline { Outline {} }

// A round line cap turns the empty stroke into a dot, so a point that stays alone still shows.
pub fn Outline.start_at(edit self, x: F64, y: F64) { @steps.add("M{number(x)} {number(y)}h0") }

pub fn Outline.line_to(edit self, x: F64, y: F64) { @steps.add("L{number(x)} {number(y)}") }

pub fn Outline.add_box(edit self, left: F64, top: F64, right: F64, bottom: F64) {
  @steps.add("M{number(left)} {number(top)}H{number(right)}V{number(bottom)}H{number(left)}z")
}

pub fn Outline.draw(self, class: Str) -> Html {
  if @steps.is_empty() { "" } else { "<path class=\"{class}\" d=\"{@steps}\"/>" }
}

pub fn box(class: Str, x: F64, y: F64, width: F64, height: F64) -> Html {
  var outline = Outline {}
  outline.add_box(x, y, x + width, y + height)
  outline.draw(class)
}

pub fn rule(class: Str, left: F64, right: F64, y: F64) -> Html {
  "<path class=\"{class}\" d=\"M{number(left)} {number(y)}H{number(right)}\"/>"
}

pub fn label(class: Str, x: F64, y: F64, text: Str) -> Html {
  "<text class=\"{class}\" x=\"{number(x)}\" y=\"{number(y)}\">{text}</text>"
}

pub fn group(class: Str, x: F64, y: F64, parts: [Html]) -> Html {
  "<g class=\"{class}\" transform=\"translate({number(x)} {number(y)})\">{Html.join(parts)}</g>\n"
}

// Cuts a name that's wider than `width` letters from its start, since tags differ at their ends.
pub fn shorten(name: Str, width: Size) -> Text {
  if unicode.display_width(name) <= width { return name }
  var end = ""
  for char in reverse name.char_list() {
    longer = "{char}{end}"
    if unicode.display_width(longer) >= width { break }
    end = longer
  }

  "…{end}"
}

// Returns a round step that divides `span` into at most `parts`.
pub fn round_step(span: Int, parts: Int) -> Int {
  var power = 1
  loop {
    for digit in [1, 2, 5] {
      if digit * power * parts >= span { return digit * power }
    }

    power *= 10
  }
}

expect shorten("1234", 4) == "1234" and shorten("840003123456789", 6) == "…56789"
expect round_step(60, 3) == 20 and round_step(61, 3) == 50 and round_step(0, 3) == 1
expect label("a", 1.0, 2.25, "<b>").text() == `<text class="a" x="1" y="2.3">&lt;b&gt;</text>`
