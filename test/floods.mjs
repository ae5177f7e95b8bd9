#!/usr/bin/env node
// Nothing that a researcher writes may make a thread unusable in a real browser.
import assert from "node:assert/strict"
import { withChromium } from "./support/chromium.mjs"
import { answerAsAsker, closeAsStaff, floodedThread, openThread, post, promptly, reply, replyAsStaff } from "./support/flooding.mjs"
import { joinAsResearcher, withForum } from "./support/forum.mjs"

const fences = "```\na\n```\n".repeat(2_000)
const accents = "a" + "\u0301".repeat(19_999)
const commands = "`a` ".repeat(5_000)
const blankLines = "a" + "\n".repeat(19_998) + "a"

const floods = [
  ["a few fences", 10, fences],
  ["fences", 100, fences],
  ["accents", 100, accents],
  ["commands", 100, commands],
  ["blank lines", 90, blankLines],
]

async function readAllOf(what, tab, text) {
  await promptly(`${what}, read in full`, async () => {
    await tab.click("button", "Show all")
    await tab.reach(".unfolded")
    assert(await tab.textOf(".unfolded") === text, "some of it is missing")
    await tab.reach("button", "Send reply")
  })
}

async function floodedByBystanders(ann, staff, annsTab, staffsTab) {
  for (const [i, [what, count, text]] of floods.entries()) {
    const bo = await joinAsResearcher(`Bo${i}`)
    const id = await floodedThread({ ann, staff, bo }, Array(count).fill(text))
    await answerAsAsker(what, annsTab, id)
    await readAllOf(what, annsTab, text)
    await annsTab.visit("/")
    await promptly(`${what}, opened by staff`, () => openThread(staffsTab, id, "Any news?"))
    await readAllOf(what, staffsTab, text)
    await replyAsStaff(what, staffsTab)
    await closeAsStaff(what, staffsTab)
  }
}

async function floodedByItsAsker(ann, staff, tab) {
  const what = "a post and its answers"
  const answers = (await ann.send("questions/list"))
    .map(({ id, wording }, i) => ({ question_id: id, wording, text: [fences, accents, commands, blankLines][i % 4] }))
  const id = await post(ann, fences, answers)
  await promptly(`${what}, opened by staff`, () => openThread(tab, id))
  await replyAsStaff(what, tab)
  await closeAsStaff(what, tab)
  await promptly(`${what}, removed`, async () => {
    await tab.click("button", "Remove thread")
    await tab.type("dialog input", "Spam")
    await tab.click("button", "Remove it")
    await tab.waitFor(".removed-notice")
  })
}

// These are slow or tall, but aren't folded. Each has to appear as the reader comes to it, without
// pushing away what's below it.
async function floodedWithinTheLimits(ann, staff, tab) {
  for (const [what, text] of [["directions", "a א ".repeat(4_990)], ["lines", "a\n".repeat(1_999)]]) {
    const replies = Array.from({ length: 100 }, (_, i) => `Reply ${i}: ${text}.`)
    const id = await floodedThread({ ann, staff, bo: await joinAsResearcher(`Bo-${what}`) }, replies)
    await answerAsAsker(what, tab, id)
    await promptly(`${what}, read in the middle`, async () => {
      await tab.scrollTo(".prose", "Reply 50:")
      await tab.reach(".prose > p", replies[50])
    })
  }
}

// One such answer is drawn at once, but two are too much, whether they were given up front or later.
// The opening post is tall enough to keep them out of sight.
async function crowdedByAnswers(asker, staff, tab) {
  const text = "توقفت المهمة ".repeat(1_000), body = "It hangs.\n".repeat(100)
  const questions = await asker.send("questions/list")
  const countOf = selector => tab.evaluate(`document.querySelectorAll("${selector}").length`)
  for (const [count, isUpFront] of [[1, true], [2, true], [1, false], [2, false]]) {
    const answers = questions.slice(0, count).map(({ id, wording }) => ({ question_id: id, wording, text }))
    const id = await post(asker, body, isUpFront ? answers : [])
    if (!isUpFront) {
      await reply(staff, id, "", answers.map(answer => answer.question_id))
      await asker.send("conversation/answer", { id, answers })
    }

    await promptly(`${count} long answers, given ${isUpFront ? "up front" : "later"}`, async () => {
      await tab.visit("/")
      await tab.waitFor("table")
      await tab.visit(`/threads/${id}`)
      await tab.waitFor(".details")
      assert.deepEqual([await countOf(".folded"), await countOf(".undrawn")], [0, count === 1 ? 0 : 2])
      await tab.scrollTo(".details .prose")
      await tab.waitFor(".details > :last-child .prose > p", text.trim())
    })
  }
}

// Staff write these, since they have no allowance.
async function floodedEarlier(ann, staff, tab) {
  const id = await post(ann)
  for (let i = 0; i < 300; i++) await reply(staff, id, `${i}${[fences, accents, commands, blankLines][i % 4]}`.slice(0, 20_000))
  await promptly("three batches, opened", () => openThread(tab, id))
  for (const count of [200, 300]) {
    await promptly(`${count} replies, shown`, async () => {
      await tab.click("button", "Show earlier replies")
      await tab.waitFor(`.post:nth-of-type(${count + 1})`)
      await tab.reach("button", "Send reply")
    })
  }
}

await withForum(staff => withChromium(async openTab => {
  const ann = await joinAsResearcher("Ann")
  const [annsTab, staffsTab] = [await openTab(ann), await openTab(staff)]
  await floodedByBystanders(ann, staff, annsTab, staffsTab)
  await floodedWithinTheLimits(ann, staff, annsTab)
  await floodedByItsAsker(ann, staff, staffsTab)
  await floodedEarlier(ann, staff, annsTab)
  await crowdedByAnswers(await joinAsResearcher("Cy"), staff, staffsTab)
}))
