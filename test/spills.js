// Lists whatever makes the page scroll sideways, or sticks out of its card, its control or the window.
(() => {
  const found = new Set()
  const name = element => `${element.localName}.${element.classList[0] ?? ""}`
  const holders = ".sheet, .alert, .badge, .supplied, .toast, .floating-panel, dialog, button, html"

  function check(what, box, parent) {
    for (let holder = parent.closest(holders); holder; holder = holder.parentElement?.closest(holders)) {
      const edge = holder.getBoundingClientRect()
      const is_too_wide = box.left < edge.left - 1 || box.right > edge.right + 1
      const is_too_tall = holder.localName == "button" && (box.top < edge.top - 1 || box.bottom > edge.bottom + 1)
      if (box.width > 0 && (is_too_wide || is_too_tall)) found.add(`${what} sticks out of ${name(holder)}`)
    }
  }

  if (document.documentElement.scrollWidth > innerWidth) found.add("the page scrolls sideways")

  // The strip of subjects scrolls by itself, and a phone only has the table's headings for screen readers.
  for (const element of document.querySelectorAll("body *:not(.subjects *, thead, thead *, .sr-only)")) {
    if (!element.checkVisibility({ visibilityProperty: true })) continue
    check(name(element), element.getBoundingClientRect(), element.parentElement)

    const is_clipped = getComputedStyle(element).overflowX != "visible" && element.scrollWidth > element.clientWidth + 1
    if (is_clipped && !element.matches(".subjects, input")) found.add(`${name(element)} is cut off`)

    for (const text of [...element.childNodes].filter(node => node instanceof Text)) {
      const range = new Range()
      range.selectNode(text)
      check(`the text of ${name(element)}`, range.getBoundingClientRect(), element)
    }
  }

  return [...found]
})()
