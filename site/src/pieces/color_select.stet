import ../rules/parts { Color }
import ./item_label { Swatch }

// A field for one of the plastics' colors, with a dot of the one that's chosen.
pub view ColorSelect(color: Color, label: Str, on.choose: Color) {
  <span class="color-select">
    <Swatch color={color}/>
    <select aria-label={label} value={color} on.change={on.choose(value)}>
      for choice in Color.all {
        <option value={choice.name}>{choice.label}</option>
      }
    </select>
  </span>
}
