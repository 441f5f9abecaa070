// Saving the register to a file, opening one, and starting over.
import browser
import icons { Icon }
import json
import uploads
import widgets/dialog
import ./calendar { today }
import ./rules/register { Register }
import ./sample
import ./studio
import ./unreadable

pub view BackupDialog(on.close) {
  var problem = ""

  action replace_with(book: Register, question: Str, is_sample: Bool) {
    skip if running

    if await replace_if_sure(book, question, is_sample) { await on.close() }
  }

  action open_file(file: File) {
    skip if running

    @problem = ""
    if read_backup(await Files.read_text(file) else "") is some(book) {
      replace_with(book, "Open this backup?", false)
    } else {
      @problem = "That file isn't a backup of a register, or it's damaged. Nothing was changed."
    }
  }

  <dialog.Dialog aria-label="Your register" on.close={on.close()}>
    <h2>"Your register"</h2>
    <p>"It's kept in this browser, and nowhere else. A backup can move it to another."</p>
    <div class="choices">
      <button on.click={download()}><Icon name={icons.download}/>"Download a backup"</button>
      <uploads.FileButton
        accept=".json"
        multiple={false}
        on.files={for file in value { open_file(file) }}
      >
        <Icon name={icons.folder_open}/>
        "Open a backup"
      </uploads.FileButton>
      <button on.click={replace_with(Register(), "Start an empty register?", false)}>
        <Icon name={icons.file_plus}/>
        "Start empty"
      </button>
      <button on.click={replace_with(sample.studio, "Load the sample studio?", true)}>
        <Icon name={icons.bot}/>
        "Load the sample"
      </button>
    </div>
    if not @problem.is_empty() { <p class="alert danger" role="alert">{@problem}</p> }
    <footer><button on.click={on.close()}>"Close"</button></footer>
  </dialog.Dialog>
}

// Says whose register this is, when it isn't the clerk's own.
pub view RegisterNotice() {
  if unreadable.text is some(text) { <UnreadableNotice text={text}/> }
  if studio.is_sample and not studio.is_unreadable {
    <p class="sample">
      "This is a sample studio to play with. "
      <button
        class="link"
        on.click={_ = await replace_if_sure(Register(), "Start an empty register?", false)}
      >
        "Start your own"
      </button>
      " or "
      <button class="link" on.click={studio.keep_sample()}>"keep this one"</button>
    </p>
  }
}

view UnreadableNotice(text: Text) {
  <div class="alert danger unreadable" role="alert">
    <p>
      if studio.is_unreadable {
        "The saved register couldn't be read, so this is a stand-in. Open a backup to get yours back."
      } else {
        "The saved register couldn't be read earlier. Its text is kept until you discard it."
      }
    </p>
    <div class="row">
      <button on.click={Files.download(File([text], "unreadable-register.txt"))}>
        <Icon name={icons.download}/>
        "Download the unreadable register"
      </button>
      <button on.click={discard_if_sure(text)}>"Discard it"</button>
    </div>
  </div>
}

action discard_if_sure(text: Text) {
  skip if running

  question = "Discard the unreadable register?"
  detail = "Its text will be gone for good. The register that's open now stays as it is."
  if await dialog.confirm(question, detail: detail, accept: "Discard", is_destructive: true) {
    unreadable.discard(text)
  }
}

data Backup is json.Json { toy_mold_register: Register }

const sections = ["parts", "stock", "molds", "toys", "orders", "shipments"]

// Every field of a register has a default, so decoding alone would take a lost section as empty.
fn read_backup(text: Str) -> Register? {
  document = json.parse(text) catch _ { return none }
  written = document.at("toy_mold_register")
  if not sections.all(name => written.at(name).has_value()) { return none }
  json.try_decode<Backup>(text)?.toy_mold_register
}

fn download() {
  Files.download(
    File([json.encode(Backup { toy_mold_register: studio.book })], "toy-molds-{today()}.json")
  )
}

fn replace_if_sure(book: Register, question: Str, is_sample: Bool) -> Bool {
  detail =
    "This replaces every mold, toy, part and order here. Undo works until you leave the page."
  if not await dialog.confirm(question, detail: detail, accept: "Replace", is_destructive: true) {
    return false
  }

  studio.replace_register(book, is_sample)
  true
}
