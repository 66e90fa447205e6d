// The garden as it's saved in this browser.
import storage
import ../rules/example { example_garden }
import ./today

live store = storage.slot("garden", example_garden(today.year))

pub live saved = @store.value
