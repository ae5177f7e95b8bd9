// What has to stay possible in a thread, whatever has been written in it.
import assert from "node:assert/strict"
import { setTimeout as sleep } from "node:timers/promises"

// A step that's abandoned goes on until its browser is ended.
export async function promptly(what, step) {
  const began = Date.now()
  const late = sleep(10_000, null, { ref: false }).then(() => assert.fail(`${what}: it took over ten seconds`))
  await Promise.race([step(), late])
  console.log(`${what}: ${Date.now() - began} ms`)
}

export async function post(asker, body = "Help.", answers = []) {
  const [topic] = await asker.send("topics/list")
  return asker.send("posting/post", { written: { topic_id: topic.id, title: "It hangs", body, answers } })
}

export function reply(person, id, text, question_ids = []) {
  return person.send("conversation/reply", { id, written: { text, question_ids } })
}

// Returns a new thread of Ann's, in which staff ask a question, Bo sends these, and staff reply.
export async function floodedThread({ ann, staff, bo }, replies) {
  const id = await post(ann)
  await reply(staff, id, "", [(await staff.send("questions/list"))[0].id])
  for (const text of replies) await reply(bo, id, text)
  await reply(staff, id, "Any news?")
  return id
}

// A thread only counts as open once its script has come, which is when a button first works.
export async function openThread(tab, id, latest) {
  await tab.visit(`/threads/${id}`)
  while (!(await tab.has("button[aria-expanded=true]"))) await tab.click("button[aria-label='Account menu']")
  await tab.press("Escape")
  await tab.picture()
  if (latest) await tab.reach(".prose", latest)
  await tab.reach("button", "Send reply")
  await tab.picture()
}

export async function answerAsAsker(what, tab, id) {
  await promptly(`${what}, opened by Ann`, () => openThread(tab, id, "Any news?"))
  await promptly(`${what}, answered`, async () => {
    await tab.type(".answer-field textarea", "Sixteen")
    await tab.click("button", "Send answers")
    await tab.waitFor(".thread-status", "Needs staff")
  })
}

export async function replyAsStaff(what, tab) {
  await promptly(`${what}, replied to`, async () => {
    await tab.type("form textarea", "Try now.")
    await tab.click("button", "Send reply")
    await tab.reach(".prose", "Try now.")
  })
}

export async function closeAsStaff(what, tab) {
  await promptly(`${what}, closed`, async () => {
    await tab.click("button", "Close thread")
    await tab.click("button", "Close it")
    await tab.waitFor(".thread-status", "Closed")
  })
}
