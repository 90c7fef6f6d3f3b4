// This runs in the page. It lists whatever is cut off, spills out of its box or has to be scrolled
// to sideways, and each word of up to twelve letters or amount of up to nine digits that's broken.
// Each of `phrases` has to be there too, and on one line.
export function misfits(phrases) {
  const top = [...document.querySelectorAll("dialog[open]")].at(-1) ?? document.body
  const found = new Set(), missing = new Set(phrases)

  const walker = document.createTreeWalker(top, NodeFilter.SHOW_TEXT)
  while (walker.nextNode()) {
    const { data: text, parentElement: parent } = walker.currentNode
    if (!isShown(parent)) continue
    const wholes = [
      ...[...text.matchAll(/\p{L}+/gu)].filter(([word]) => word.length <= 12),
      ...[...text.matchAll(/[^ ]*\d/g)].filter(([amount]) => amount.match(/\d/g).length <= 9),
    ]
    for (const phrase of phrases) {
      const index = text.replaceAll("\u00a0", " ").indexOf(phrase)
      if (index < 0) continue
      wholes.push({ 0: phrase, index })
      missing.delete(phrase)
    }
    for (const { 0: whole, index } of wholes) {
      if (new Set(boxes(index, whole).map(box => box.top)).size > 1) found.add(`"${whole.replaceAll("\u00a0", " ")}" is broken`)
    }
    for (const { 0: word, index } of text.matchAll(/[^ ]+/g)) {
      if (!boxes(index, word).every(box => fits(box, around(parent)))) found.add(`"${word}" doesn't fit`)
    }
  }

  for (const control of [...top.querySelectorAll("button, select, input")].filter(isShown)) {
    const label = control.selectedOptions?.[0].text ?? control.ariaLabel ?? control.textContent
    const box = control.getBoundingClientRect(), next = control.nextElementSibling?.getBoundingClientRect()
    if (control.matches("button:has(+ button)") && box.top === next.top && box.left < next.left && box.right > next.left + 1) {
      found.add(`"${label}" is covered`)
    }
    const clips = around(control.parentElement).filter(({ style }) => style.overflowX !== "visible")
    if (isCutInside(control) || !fits(box, clips)) found.add(`"${label}" doesn't fit`)
  }

  if (document.documentElement.scrollWidth > innerWidth) found.add("the page scrolls sideways")
  return [...found, ...[...missing].map(phrase => `"${phrase}" isn't shown`)]

  function boxes(index, part) {
    const range = new Range()
    range.setStart(walker.currentNode, index)
    range.setEnd(walker.currentNode, index + part.length)
    return [...range.getClientRects()].filter(box => box.width > 0)
  }

  // A field's text has no boxes to ask about. One for words may scroll as it's typed in.
  function isCutInside(control) {
    if (!control.matches("select")) return control.inputMode === "decimal" && control.scrollWidth > control.clientWidth
    const { font, whiteSpace, paddingLeft, paddingRight } = getComputedStyle(control)
    const pen = Object.assign(new OffscreenCanvas(1, 1).getContext("2d"), { font })
    const room = control.clientWidth - parseFloat(paddingLeft) - parseFloat(paddingRight)
    const { text } = control.selectedOptions[0]
    const wholes = whiteSpace === "normal" ? text.split(" ").filter(word => word.length <= 12) : [text]
    return control.scrollHeight > control.clientHeight || wholes.some(it => pen.measureText(it).width > room + 1)
  }

  // What's only for screen readers is clipped to a single pixel.
  function isShown(element) {
    return element.checkVisibility({ visibilityProperty: true })
      && !around(element).some(({ box, style }) => box.width <= 1 && box.height <= 1 && style.position === "absolute")
  }

  function fits(inner, outers) {
    const isAcross = ({ left, right }) => inner.left >= left - 1 && inner.right <= right + 1
    const isDown = ({ top, bottom }) => inner.top >= top - 3 && inner.bottom <= bottom + 3
    return isAcross({ left: 0, right: innerWidth })
      && outers.every(({ box, style }) => isAcross(box) && (style.overflowY !== "hidden" || isDown(box)))
  }

  // The boxes that hold an element, from its own outward. One that floats is held only by the window.
  function around(element) {
    if (element === null) return []
    const style = getComputedStyle(element)
    const outer = style.position === "fixed" || element.matches(":popover-open") ? [] : around(element.parentElement)
    return ["inline", "contents"].includes(style.display) ? outer : [{ box: element.getBoundingClientRect(), style }, ...outer]
  }
}
