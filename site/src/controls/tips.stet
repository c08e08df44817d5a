// Stet's tooltip keeps the words that it opened with, but a line's flow changes at any tick.
import browser

// From now on, an open tooltip says whatever its element's `data-tip` does.
pub fn keep_current(page: HTMLElement) {
  MutationObserver(_ => copy_words(page)).observe(
    page,
    attribute_filter: ["data-tip", "aria-describedby"],
    child_list: true,
    subtree: true,
  )
}

// The widget holds on to its text node, so that's changed and not replaced.
fn copy_words(page: HTMLElement) {
  shown = page.query_selector("[role=tooltip]")?.first_child else return
  described = page.query_selector("[data-tip][aria-describedby]") else return
  words = described.get_attribute("data-tip")
  if shown.node_value != words { shown.node_value = words }
}
