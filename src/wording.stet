// Every sentence that a caller hears, apart from the ones that staff write.
import ./keypad { Key }

// The label of the pound key, which leads to a menu's next page.
pub const more_options = "more options"

// Offers a menu, or a service whose office is open.
pub fn offer(label: Str, key: Key) -> Text { "For {label}, {press(key)}" }

fn press(key: Key) -> Text { "press {key.name}." }

expect offer("potholes", :two) == "For potholes, press two."
expect offer(more_options, :pound) == "For more options, press pound."
