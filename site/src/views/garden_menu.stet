import icons { Icon }
import uploads
import widgets/dialog
import widgets/menus { Menu, MenuItem }
import ../state/transfer
import ../state/unread

pub view GardenMenu() {
  var is_opening = false

  fn open(files: [File]) {
    @is_opening = false
    transfer.open_file(files.first() else return)
  }

  <Menu class="ghost" aria-label="Garden">
    view label() {
      <Icon name={icons.menu}/><span class="wide-only">"Garden"</span>
    }
    <MenuItem on.click={transfer.download()}>"Save to a file"</MenuItem>
    <UnreadItem/>
    <MenuItem on.click={@is_opening = true}>"Open a file…"</MenuItem>
    <MenuItem on.click={transfer.start_empty()}>"Start an empty garden"</MenuItem>
    <MenuItem on.click={transfer.start_from_example()}>"Start from the example"</MenuItem>
  </Menu>
  if @is_opening {
    <dialog.Dialog aria-label="Open a garden" on.close={@is_opening = false}>
      <h2>"Open a garden"</h2>
      <uploads.DropZone class="empty" on.files={open(value)}>
        <p>"Drop a file that you saved from this page."</p>
        <uploads.FileButton accept=".json" multiple={false} on.files={open(value)}>
          "Choose a file"
        </uploads.FileButton>
      </uploads.DropZone>
      <footer><button on.click={@is_opening = false}>"Cancel"</button></footer>
    </dialog.Dialog>
  }
}

// It's drawn afresh, and so looks again, each time that the menu opens.
view UnreadItem() {
  var is_held = unread.latest() is not none

  if @is_held {
    <MenuItem on.click={transfer.download_unread()}>"Save the unreadable garden"</MenuItem>
  }
}
