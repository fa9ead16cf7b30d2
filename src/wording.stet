// Every sentence that a caller hears, apart from the ones that staff write.
import ./keypad { Key }

// Offers a service whose office is open, or a topic.
pub fn offer(label: Str, key: Key) -> Text { "For {label}, {press(key)}" }

pub fn offer_more() -> Text { offer("more options", :pound) }

fn press(key: Key) -> Text { "press {key.name}." }

expect offer("potholes", :two) == "For potholes, press two."
expect offer_more() == "For more options, press pound."
