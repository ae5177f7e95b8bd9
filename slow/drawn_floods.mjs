#!/usr/bin/env node
// Floods threads with each kind of text that's slow to draw, and then with random mixtures of them.
// Every thread has to open, and be replied to, as promptly as test/floods.mjs asks. To run it:
//
//     stet build && PROGRAM=tmp/main PORT=8090 URL=http://127.0.0.1:8090 slow/drawn_floods.mjs [SEED]
import { withChromium } from "../test/support/chromium.mjs"
import { floodedThread, openThread, promptly, replyAsStaff } from "../test/support/flooding.mjs"
import { withForum } from "../test/support/forum.mjs"

let seed = Number(process.argv[2] ?? 1)
const below = count => (seed = seed * 48_271 % 2_147_483_647) % count
const oneOf = choices => choices[below(choices.length)]
const anyFrom = (first, count) => () => String.fromCodePoint(first + below(count))

const pieces = {
  "words": () => "it hangs ",
  "Arabic words": () => "توقفت المهمة ",
  "Hindi words": () => "कार्य रुक गया ",
  "Thai words": () => "งานค้าง",
  "joined letters": () => "ب",
  "both directions": () => "aא",
  "changes of direction": () => "\u202ea\u2066b",
  "any letter": anyFrom(0x100, 0xd000),
  "letters with no font": anyFrom(0x10000, 0xfffff),
  "accents": () => "\u0301",
  "any marks": () => oneOf(["\u0301", "\u05b0", "\u064b", "\u0e48", "\u0f71", "\u20d0"]),
  "joined emoji": () => "👩\u200d",
  "the widest letter": () => "\ufdfd",
  "controls": () => oneOf(["a\x01", "a\r", "a\f"]),
  "tabs": () => "a\t",
  "spaces": () => " ",
  "lines": () => "a\n",
  "commands": () => "`a` ",
  "stray backticks": () => "é`a'",
  "tokens": () => "1+",
  "blocks": () => "\n```python\n1+a\n```\n",
}

const names = Object.keys(pieces)
const fencings = { "as words": ["", ""], "as a log": ["```\n", "\n```"], "as code": ["```python\n", "\n```"] }

// Each part is a piece and how many times it's repeated. The parts are repeated to fill the text.
function textOf(parts, fencing, size) {
  const characters = ["a"], [opening, closing] = fencings[fencing]
  while (characters.length < size) {
    for (const [name, times] of parts) for (let i = 0; i < times; i++) characters.push(...pieces[name]())
  }
  return opening + characters.slice(0, size - opening.length - closing.length).join("") + closing
}

function drawFlood() {
  const parts = Array.from({ length: 2 + below(2) }, () => [oneOf(names), oneOf([1, 1, 3, 10, 30, 100, 300, 3_000])])
  return [parts, oneOf(Object.keys(fencings)), oneOf([500, 5_000, 20_000, 20_000])]
}

const floods = [
  ...names.flatMap(name => ["as words", "as code"].map(fencing => [[[name, 1]], fencing, 20_000])),
  ...Array.from({ length: 80 }, drawFlood),
]

// Staff play every part, since they have no allowance.
await withForum(async staff => {
  for (const [parts, fencing, size] of floods) {
    const what = `${size} characters of ${parts.map(([name, times]) => `${times} × ${name}`).join(", ")}, ${fencing}`
    const replies = Array.from({ length: 100 }, () => textOf(parts, fencing, size))
    const id = await floodedThread({ ann: staff, staff, bo: staff }, replies)
    await withChromium(async openTab => {
      const tab = await openTab(staff)
      await promptly(`${what}, opened`, () => openThread(tab, id, "Any news?"))
      await replyAsStaff(what, tab)
    }).catch(error => {
      console.log(`FAILED: ${what}: ${error.message}`)
      process.exitCode = 1
    })
  }
})
