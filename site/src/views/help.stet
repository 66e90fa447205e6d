import icons { Icon }
import widgets/dialog
import widgets/shortcuts
import ../state/commands

pub view HelpButton() {
  var is_open = false

  <button class="ghost icon" aria-label="Help" data-tip="Help" on.click={@is_open = true}>
    <Icon name={icons.info}/>
  </button>
  if @is_open {
    <dialog.Dialog aria-label="How to plan" on.close={@is_open = false}>
      // Otherwise "Done" takes the focus, and the first steps are scrolled out of sight.
      <h2 tabindex="-1" autofocus>"How to plan"</h2>
      <ol>
        <li>
          "Enter your frost dates, and draw your beds. If you garden on one day of the week, choose it as your “Planting day”, and the dates that are picked for you will fall on it."
        </li>
        <li>
          "Step back a year and plant roughly what grew, so that relatives can be kept off that ground."
        </li>
        <li>
          "In this year, slide to a week, choose some seeds and drag across a bed. Drag a patch's bar to change its dates. The bar's darker end is the harvest."
        </li>
        <li>"Mend the stripes. Red is an overlap, and amber is a repeated family."</li>
        <li>
          "Click a dashed spell to see what would fit, and then print your seedlings and dates."
        </li>
      </ol>
      <h3>"Your own crops"</h3>
      <p>
        "“Add a crop” makes one from any of the usual 21, and you can add 100. With some seeds chosen, “Edit crop” takes your packet's figures for new patches and offers, and “Remove crop” removes one of yours that no patch has. They're saved with the garden, and kept when you start afresh."
      </p>
      <h3>"Keys"</h3>
      <p>"On the map, Enter or Space chooses a bed or a patch, and the arrows move it."</p>
      <shortcuts.Sheet commands={commands.all}/>
      <footer><button class="primary" on.click={@is_open = false}>"Done"</button></footer>
    </dialog.Dialog>
  }
}
