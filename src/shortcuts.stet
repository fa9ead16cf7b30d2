// Moves common services from their topics' menus up to the main menu, where that cuts the average
// wait. A shortcut saves its own callers a menu, and costs everyone after it a few more words.
import ./grouping { Entry, Topic, items_of }
import ./paging { Cost, Pager, is_more_urgent }

// Finds the best number of shortcuts for one topic at a time, until no topic can do better.
pub fn choose(topics: [Topic], pager: Pager) -> List<Topic> {
  claim if grouping.has_no_pins(topics) { grouping.has_no_pins(result) }

  var chosen = topics.map(topic => fewest_shortcuts(topic, pager))
  reveal_pinned_services(edit chosen, pager)
  var inside_waits = chosen.filter_map(topic => inside_wait(topic, pager))

  // If a menu has no room now, more shortcuts can't make any. The caller reports that.
  if inside_waits.size < chosen.size { return chosen }
  var lowest = total_cost(chosen, inside_waits, pager) else return chosen

  loop {
    invariant if grouping.has_no_pins(topics) { grouping.has_no_pins(chosen) }

    cost_before = lowest
    for index, topic in topics {
      var candidate = copy topic
      loop {
        invariant if grouping.has_no_pins(topics) {
          grouping.has_no_pins(chosen) and candidate.is_unpinned()
        }

        if inside_wait(candidate, pager) is some(wait) {
          previous = replace(edit chosen[index], candidate)
          previous_wait = replace(edit inside_waits[index], wait)
          if total_cost(chosen, inside_waits, pager) is some(cost) and cost < lowest {
            lowest = cost
          } else {
            chosen[index] = previous
            inside_waits[index] = previous_wait
          }
        }

        if not promote_one(edit candidate) { break }
      }
    }

    if lowest == cost_before { return chosen }
  }
}

// If pins fill a topic's menu, its other services have to be shortcuts.
fn fewest_shortcuts(take topic: Topic, pager: Pager) -> Topic {
  claim if (old topic).is_unpinned() { result.is_unpinned() }

  while inside_wait(topic, pager) is none and promote_one(edit topic) {}
  topic
}

// A topic that isn't pinned gives up its menu, if that stops it from hiding a pinned service. This
// comes first, since shortcuts that were made to cut the wait could use up the room that it needs.
fn reveal_pinned_services(edit topics: List<Topic>, pager: Pager) {
  claim if grouping.has_no_pins(old topics) { grouping.has_no_pins(topics) }

  var lowest = draft_cost(grouping.main_menu(topics), pager) else return
  for index in 0..topics.size {
    if topics[index].pin is not none or topics[index].shortcuts.is_empty() { continue }
    if topics[index].inside.is_empty() { continue }

    with_menu = copy topics[index]
    while promote_one(edit topics[index]) {}
    if draft_cost(grouping.main_menu(topics), pager) is some(cost) and cost.hidden < lowest.hidden {
      lowest = cost
    } else {
      topics[index] = with_menu
    }
  }
}

// Makes a shortcut of the most urgent service that isn't pinned. Returns false if there's none.
fn promote_one(edit topic: Topic) -> Bool {
  claim if (old topic).is_unpinned() { topic.is_unpinned() }

  var best: Size? = none
  for index, entry in topic.inside {
    if entry.item.pin is not none { continue }
    if best is some(other) and not is_more_urgent(entry.item, topic.inside[other].item) { continue }
    best = index
  }

  topic.shortcuts.push(topic.inside.remove(best else return false))
  topic.skip_menu_of_one()
  true
}

// These three return none if a menu has no room.
fn total_cost(topics: [Topic], inside_waits: [i128], pager: Pager) -> Cost? {
  main = try draft_cost(grouping.main_menu(topics), pager)
  Cost { ..main, wait: main.wait + inside_waits.sum() }
}

fn inside_wait(topic: Topic, pager: Pager) -> i128? {
  draft_cost(topic.inside, pager.in_topic())?.wait
}

fn draft_cost(entries: [Entry], pager: Pager) -> Cost? {
  items = items_of(entries)
  pager.cost(items, try pager.draft(items))
}
