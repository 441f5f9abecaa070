// The frame around every screen.
import icons { Icon }
import router
import widgets/dialog
import widgets/shortcuts
import widgets/toasts
import widgets/tooltips
import ./backup { BackupDialog, RegisterNotice }
import ./commands { Screen }
import ./pieces/part_picture { PartPicture }
import ./studio

pub view Layout(children: view()) {
  var shows_backup = false
  var listener = shortcuts.Listener()

  <div
    class="shell"
    on.keydown={if @listener.press(event, commands.all) is some(deed) { commands.run(deed) }}
  >
    <header>
      <a class="brand" href="/"><PartPicture shape={:key} color={:yellow}/>"Toy Mold Register"</a>
      <nav>
        for screen in Screen.all { <NavLink screen={screen}/> }
      </nav>
      <div class="row tools">
        <button
          class="ghost icon wide-only"
          aria-label="Find"
          data-tip="Find a screen or an order"
          on.click={commands.run(:find)}
        >
          <Icon name={icons.search}/>
        </button>
        <button
          class="ghost icon"
          aria-label="Undo last change"
          data-tip="Undo"
          disabled={not studio.can_undo}
          on.click={studio.undo_change()}
        >
          <Icon name={icons.undo_2}/>
        </button>
        <button
          class="ghost icon"
          aria-label="Redo"
          data-tip="Redo"
          disabled={not studio.can_redo}
          on.click={studio.redo_change()}
        >
          <Icon name={icons.redo_2}/>
        </button>
        <button
          class="ghost icon"
          aria-label="Backups"
          data-tip="Backups, and starting over"
          on.click={@shows_backup = true}
        >
          <Icon name={icons.archive}/>
        </button>
      </div>
    </header>
    <main class="flow">
      <RegisterNotice/>
      children()
    </main>
    if @shows_backup { <BackupDialog on.close={@shows_backup = false}/> }
    if commands.is_finding {
      <shortcuts.Palette
        commands={commands.all}
        on.run={commands.run(value)}
        on.close={commands.stop_finding()}
      />
    }
    <dialog.ConfirmDialog/>
    <toasts.ToastList/>
    <tooltips.Tooltips/>
  </div>
}

view NavLink(screen: Screen) {
  <a
    href={screen.address}
    aria-current={if (router.segments().first() else "") == screen.section { "page" }}
  >
    <Icon name={screen.icon}/>
    {screen.label}
  </a>
}
