// A field that finds a part by its name, or adds one that isn't in the register yet.
import calls
import text_search
import unicode
import widgets/combobox
import ../pieces/part_picture { PartPicture }
import ../refusals { try_change }
import ../rules/parts { Name, Part, PartId, Shape, as_read, is_same_name }
import ../studio

type Choice = known(Part) | unknown(Name)

// A name that's still in the field looks as if it had been added, so its form mustn't be saved.
pub fn refuse_unpicked(typed: Str) {
  if not typed.is_blank() {
    fail calls.invalid("“{unicode.trim(typed)}” hasn't been added. Pick it, or clear it.")
  }
}

pub view PartPicker(label: Str, edit typed: Text, on.pick: PartId) {
  live choices = choices_for(unicode.trim(@typed))

  fn pick(choice: Choice) {
    id = match choice {
      :known(part) => part.id
      :unknown(name) => add_part(name) else return
    }

    @typed = ""
    on.pick(id)
  }

  // Without its own handler, Enter with no list open would save the form half made.
  <div class="picker" on.keydown.enter.prevent={}>
    <combobox.Combobox
      aria-label={label}
      placeholder="{label}: type any part's name"
      mode={:auto_highlight}
      text={@typed}
      options={@choices}
      on.input={@typed = value}
      on.pick={pick(value)}
    >
      view row(choice) {
        <span class="choice">
          match choice {
            :known(part) => { <PartPicture shape={part.shape}/> {part.name} }
            :unknown(name) => {
              <PartPicture shape={guess_shape(name)}/> "New part “{name}”"
            }
          }
        </span>
      }
    </combobox.Combobox>
  </div>
}

// The shortest match is first, so that Enter picks "Wheel" and not "Wheel cap".
fn choices_for(typed: Str) -> List<Choice> {
  sought = as_read(typed)
  var matches = studio.book.parts.values().filter(
    part => text_search.contains(as_read(part.name), sought) or is_same_name(part.name, sought)
  )
  if not typed.is_empty() { matches.sort_by(part => as_read(part.name).size) }
  matches.truncate(100)

  var choices: List<Choice> = matches.map(part => :known(part))
  if Name.of(typed) is some(name) and studio.book.part_named(name) is none {
    choices.push(:unknown(name))
  }

  choices
}

fn add_part(name: Name) -> PartId? {
  try_change("Added the part {name}.", book => book.save_part(Part {
    id: PartId(book.next_id),
    name,
    shape: guess_shape(name),
  }))

  studio.book.part_named(name)?.id
}

fn guess_shape(name: Str) -> Shape {
  named = unicode.lower(name).split(' ').list().filter_map(word => Shape.from_name(word))
  named.last() else :body
}

expect guess_shape("Frog Leg") == :leg
expect guess_shape("Monkey arm") == :arm
expect guess_shape("Hat") == :body
