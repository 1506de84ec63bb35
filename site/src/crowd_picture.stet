// A crowd, drawn as a row of people who all look alike.
import ../../share/details { Detail, min_crowd }

const max_figures = 24

// Says whom the crowd is of, draws it, and gives its size. One that's too small has empty places.
pub view CrowdPicture(label: Str, size: Int, may_be_empty: Bool = false) {
  needed = if may_be_empty and size == 0 { 0 } else { min_crowd }

  <div class="crowd" class.too-small={size < needed}>
    <p class="caption">
      <span>{label}</span>
      " "
      <strong>{people(size)}</strong>
    </p>
    <div class="figures" aria-hidden="true">
      for place in 0..size.clamp(needed, max_figures) {
        <svg viewBox="0 0 20 24" class={if place < size { "person" } else { "vacancy" }}>
          <circle cx="10" cy="6" r="4.5"/>
          <path d="M1.5 23v-2.5a7 7 0 0 1 7-7h3a7 7 0 0 1 7 7V23z"/>
        </svg>
      }
      if size > max_figures {
        <span class="more">"+{(size - max_figures).with_commas()}"</span>
      }
    </div>
  </div>
}

pub fn people(count: Int) -> Text { count.with_noun("person", "people") }

pub fn describe(revealed: [Detail]) -> Text {
  if revealed.is_empty() { return "Everyone enrolled" }
  revealed.map(detail => detail.text()).join(" + ")
}
