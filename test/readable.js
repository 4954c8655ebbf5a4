// Runs in the page, for readable.py. It goes by where each character is drawn, so it needs to know
// nothing of the markup.

// Returns what can't be read inside the elements that `selector` matches. `phones` and `names` are
// what was typed, and the names include references and addresses.
function unreadable(selector, phones, names) {
  const problems = new Set()
  if (document.documentElement.scrollWidth > innerWidth) problems.add("the page scrolls sideways")
  for (const root of document.querySelectorAll(selector)) {
    const letters = lettersIn(root)
    const text = letters.map(it => it.letter).join("")
    const report = (node, what) => problems.add(`"${node.data.slice(0, 40)}" ${what}`)

    const lines = [...new Set(letters.map(it => it.node))].flatMap(linesOf)
    for (const line of lines) {
      const left = boxThatItLeaves(line)
      if (left) report(line.node, `is cut off by, or runs out of, ${describe(left)}`)
      if (lines.some(it => it.node != line.node && it.pane == line.pane && overlap(it.box, line.box))) {
        report(line.node, "runs over other text")
      }
    }

    for (const amount of text.matchAll(/(?<=IDR\s)\d{1,3}(,\d{3})*(\.\d\d)?/g)) {
      const digits = letters.slice(amount.index, amount.index + amount[0].length)
      if (!digits.every(it => onOneLine(it.box, digits[0].box))) {
        report(digits[0].node, "has an amount's digits on two lines")
      }
    }

    for (const typed of [...phones, ...names]) {
      const places = phones.includes(typed) ? placesWhenDialed(typed) : placesWhenAlone(typed)
      for (let at = -1; (at = text.indexOf(typed, at + 1)) >= 0; ) {
        const drawn = letters.slice(at, at + typed.length)
        if (!isInOrder(drawn, places)) report(drawn[0].node, `has "${typed}" out of order`)
        if (isParted(drawn, letters)) report(drawn[0].node, `has other text inside "${typed}"`)
      }
    }
  }

  return [...problems]
}

// A number's digits and signs go from left to right. This gives no place to any word in it.
function placesWhenDialed(phone) {
  return phone.split("").map((letter, at) => (/\p{L}/u.test(letter) ? NaN : at))
}

// How far across each character is when there's nothing beside it, in its own script's direction.
function placesWhenAlone(text) {
  const alone = Object.assign(document.createElement("p"), { dir: "auto", textContent: text })
  alone.style.cssText = "position: fixed; white-space: pre"
  document.body.append(alone)
  const places = lettersIn(alone).map(it => center(it.box))
  alone.remove()
  return places
}

function isInOrder(drawn, places) {
  const placed = drawn.map((it, at) => ({ ...it, place: places[at] })).filter(isInked)
  const areSwapped = (a, b) => a.place < b.place - 0.5 && center(a.box) > center(b.box) + 0.5
  return !placed.some(a => placed.some(b => onOneLine(a.box, b.box) && areSwapped(a, b)))
}

function isParted(drawn, letters) {
  const inked = drawn.filter(isInked), pane = paneOf(drawn[0].node.parentElement)
  return letters.some(other => {
    if (drawn.includes(other) || !isInked(other)) return false
    const beside = inked.filter(it => onOneLine(it.box, other.box)).map(it => center(it.box))
    const isInside = Math.min(...beside) < center(other.box) && center(other.box) < Math.max(...beside)
    return isInside && paneOf(other.node.parentElement) == pane
  })
}

function lettersIn(root) {
  const letters = [], walker = document.createTreeWalker(root, NodeFilter.SHOW_TEXT)
  for (let node; (node = walker.nextNode()); ) {
    if (!isShown(node.parentElement)) continue
    for (let at = 0; at < node.length; at++) {
      const range = new Range()
      range.setStart(node, at)
      range.setEnd(node, at + 1)
      letters.push({ node, letter: node.data[at], box: range.getBoundingClientRect() })
    }
  }

  return letters
}

// What's only for screen readers is in a box of one pixel.
function isShown(element) {
  for (let it = element; it; it = it.parentElement) {
    if (getComputedStyle(it).position == "absolute" && it.offsetWidth <= 1) return false
  }

  return element.checkVisibility({ visibilityProperty: true })
}

// What's scrolled out of sight in a pane doesn't cover the text beyond it.
function paneOf(element) {
  if (!element || /auto|scroll/.test(getComputedStyle(element).overflowY)) return element
  return paneOf(element.parentElement)
}

function linesOf(node) {
  const range = new Range()
  range.selectNodeContents(node)
  const pane = paneOf(node.parentElement)
  return node.data.trim() ? [...range.getClientRects()].map(box => ({ node, pane, box })) : []
}

// Anything may scroll down to show the rest, but only a table may scroll sideways.
function boxThatItLeaves({ node, box }) {
  let scrollsDown = false, scrollsSideways = false
  for (let it = node.parentElement; it != document.body; it = it.parentElement) {
    const style = getComputedStyle(it), outer = it.getBoundingClientRect()
    if (style.display == "inline" || style.display == "contents") continue

    scrollsDown ||= /auto|scroll/.test(style.overflowY)
    scrollsSideways ||= /auto|scroll/.test(style.overflowX) && it.contains(node.parentElement.closest("table"))
    if (!scrollsSideways && (box.left < outer.left - 1 || box.right > outer.right + 1)) return it
    if (!scrollsDown && (middle(box) < outer.top || middle(box) > outer.bottom)) return it
    if (style.position == "fixed") return box.left < 0 || box.right > innerWidth ? document.body : null
  }
}

const describe = element => [element.localName, ...element.classList].join(".")
const isInked = it => it.letter.trim() && it.box.width > 0
const center = box => (box.left + box.right) / 2
const middle = box => (box.top + box.bottom) / 2
const onOneLine = (a, b) => a.top < middle(b) && middle(b) < a.bottom
const overlap = (a, b) => onOneLine(a, b) && Math.min(a.right, b.right) - Math.max(a.left, b.left) > 1
