// The frame around every screen.
import icons { Icon }
import router
import widgets/dialog
import widgets/toasts
import widgets/tooltips
import ./backup { BackupDialog, RegisterNotice }
import ./pieces/part_picture { PartPicture }
import ./studio

pub view Layout(children: view()) {
  var shows_backup = false

  <div class="shell">
    <header>
      <a class="brand" href="/"><PartPicture shape={:key} color={:yellow}/>"Toy Mold Register"</a>
      <nav>
        <NavLink to="/" section="" icon={icons.factory}>"Press"</NavLink>
        <NavLink to="/orders" section="orders" icon={icons.clipboard_list}>"Orders"</NavLink>
        <NavLink to="/repairs" section="repairs" icon={icons.wrench}>"Repairs"</NavLink>
        <NavLink to="/molds" section="molds" icon={icons.grid_2x2}>"Molds"</NavLink>
        <NavLink to="/toys" section="toys" icon={icons.bot}>"Toys"</NavLink>
        <NavLink to="/stock" section="stock" icon={icons.boxes}>"Stock"</NavLink>
      </nav>
      <div class="row tools">
        <button
          class="ghost icon"
          aria-label="Undo last change"
          data-tip="Undo"
          disabled={not studio.can_undo}
          on.click={studio.undo_change()}
        >
          <Icon name={icons.undo_2}/>
        </button>
        <button
          class="ghost icon"
          aria-label="Redo"
          data-tip="Redo"
          disabled={not studio.can_redo}
          on.click={studio.redo_change()}
        >
          <Icon name={icons.redo_2}/>
        </button>
        <button class="ghost icon" aria-label="Backups" data-tip="Backups, and starting over" on.click={@shows_backup = true}>
          <Icon name={icons.archive}/>
        </button>
      </div>
    </header>
    <main class="flow">
      <RegisterNotice/>
      children()
    </main>
    if @shows_backup { <BackupDialog on.close={@shows_backup = false}/> }
    <dialog.ConfirmDialog/>
    <toasts.ToastList/>
    <tooltips.Tooltips/>
  </div>
}

view NavLink(to: Href, section: Str, icon: icons.Drawing, children: view()) {
  <a href={to} aria-current={if (router.segments().first() else "") == section { "page" }}>
    <Icon name={icon}/>
    children()
  </a>
}
