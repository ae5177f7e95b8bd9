#!/usr/bin/env node
// Nothing that a researcher sends may stall the built server. This takes each of their calls, blows
// up one text or list in it at a time, and fails if the answer is slow or is a server's error.
import assert from "node:assert/strict"
import { post, reply } from "./support/flooding.mjs"
import { joinAsResearcher, withForum } from "./support/forum.mjs"

const sizes = [2_000, 10_000, 20_000, 1_900_000] // The server takes a body of up to 2 MB.

function textOf(size, piece) {
  let text = ""
  for (let i = 0; text.length < size; i++) text += piece(i)
  return text.slice(0, size)
}

const longTexts = sizes.flatMap(size =>
  [() => "a", i => `${i} `, i => `a${i},`, i => `topic:${i},`].map(piece => textOf(size, piece)))

// Yields the value with each of its texts and lists made large in turn, and says which that is.
function* blownUp(value, name) {
  if (typeof value === "string") {
    for (const text of longTexts) yield [text, `${name} = ${text.slice(0, 16)}… (${text.length})`]
  } else if (Array.isArray(value)) {
    const count = Math.floor(sizes.at(-1) / (JSON.stringify(value[0] ?? "").length + 1))
    yield [Array(count).fill(value[0] ?? ""), `${count} of ${name}`]
    for (const [item, what] of blownUp(value[0], `${name}[0]`)) yield [[item], what]
  } else if (typeof value === "object") {
    for (const field in value) {
      for (const [part, what] of blownUp(value[field], `${name}.${field}`)) {
        yield [{ ...value, [field]: part }, what]
      }
    }
  }
}

// Staff have no allowance, so the admin writes all but the last of this.
async function run(admin) {
  const [{ id: question_id, wording }] = await admin.send("questions/list")
  const [{ id: topic_id }] = await admin.send("topics/list")
  const answers = [{ question_id, wording, text: "Four" }]
  const written = { topic_id, title: "It hangs", body: textOf(2_000, i => `nœud ${i} `), answers }
  const newThread = () => post(admin, written.body, answers)
  for (let batch = 0; batch < 40; batch++) await Promise.all(Array.from({ length: 50 }, newThread))

  const id = await newThread()
  await reply(admin, id, "", [question_id])
  const query = { search: "", filter: "", sort: "", page: 1, page_size: 25 }
  const [moved, removed] = [await newThread(), await newThread()]
  const [{ id: detail_id }] = (await admin.send("thread_page/get", { id: moved })).details
  const calls = {
    "threads/list": { query },
    "thread_page/get": { id },
    "thread_page/earlier": { id, message_id: "z" },
    "tally/get": { topic_id },
    "rounds/trend": { topic_id },
    "posting/post": { written },
    "conversation/reply": { id, written: { text: "Hello.", question_ids: [], begun_at: 0 } },
    "conversation/answer": { id, answers },
    "correcting/correct": { id: moved, detail_id, change: { was: "Four", now: "Five" } },
    "correcting/earlier_versions": { id: moved, detail_id },
    "moving/move": { id: moved, topic_id: (await admin.send("topics/list"))[1].id },
    "removing/remove_text": { id: removed, text_id: "body", reason: "Rude" },
    "removing/read_text": { id: removed, text_id: "body" },
    "removing/remove_thread": { id: removed, reason: "Spam" },
    "removed_list/list": { query },
    "removing/restore_text": { id: removed, text_id: "body" },
    "removing/restore_thread": { id: removed },
    "spam/count": { person_id: "nobody" },
  }

  for (const [path, ordinary] of Object.entries(calls)) {
    await admin.send(path, ordinary)
    for (const [args, what] of blownUp(ordinary, path)) {
      const { status } = await admin.call(path, args).catch(error => assert.fail(`${what}: ${error}`))
      assert(status < 500 && status !== 422, `${what} got ${status}`) // 422 is the CPU limit.
    }
  }

  await correctAtLength(admin)

  // Nor can a flood of replies keep staff out of a thread. JSON takes 6 bytes for this character.
  const text = "\x01".repeat(20_000)
  for (let batch = 0; batch < 200; batch++) {
    await Promise.all(Array.from({ length: 10 }, () => reply(admin, id, text)))
  }

  const { revision } = await admin.send("thread_page/get", { id })
  await admin.send("closing/close", { id, seen: revision, helpful_ids: [], note: "" })
  await admin.send("topics/list")
  await admin.send("rounds/overview")

  // A researcher's flood stops at their allowance.
  const flood = { id: await newThread(), written: { text, question_ids: [] } }
  const ann = await joinAsResearcher("Ann")
  assert.equal(await countAccepted(ann, "conversation/reply", flood, 2_000), 100)
  assert.equal(await countAccepted(ann, "posting/post", { written }, 50), 10)
  await clearUpAfterAnn(admin, ann, query)
}

// Every question has the longest answer, and each is corrected as often as it can be.
async function correctAtLength(asker) {
  const versions = ["😀", "😁", "😂", "😃"].map(face => face.repeat(20_000))
  const answers = (await asker.send("questions/list")).map(({ id, wording }) => ({ question_id: id, wording, text: versions[0] }))
  const id = await post(asker, "Help.", answers)
  for (const { id: detail_id } of (await asker.send("thread_page/get", { id })).details) {
    for (const i of [1, 2, 3]) {
      await asker.send("correcting/correct", { id, detail_id, change: { was: versions[i - 1], now: versions[i] } })
    }
    assert.deepEqual(await asker.send("correcting/earlier_versions", { id, detail_id }), versions.slice(0, 3))
  }

  const { details } = await asker.send("thread_page/get", { id })
  assert(details.length === 8 && details.every(detail => detail.corrected_at && !detail.may_correct))
}

// A hundred days' allowance of the longest threads, and twenty of the longest replies, go in one
// step. Ann is made staff to write them.
async function clearUpAfterAnn(admin, ann, query) {
  const person_id = (await admin.send("people/list")).find(person => person.name === "Ann").id
  await admin.send("people/set_role", { id: person_id, role: "staff" })
  const text = "😀".repeat(20_000)
  for (let batch = 0; batch < 99; batch++) {
    await Promise.all(Array.from({ length: 10 }, async () => {
      const id = await post(ann, text)
      for (const _ of [1, 2]) await reply(ann, id, text)
    }))
  }

  await admin.send("people/set_role", { id: person_id, role: "member" })
  const told = await admin.send("spam/count", { person_id })
  assert.deepEqual(told, { threads: 1_000, replies: 2_080 })
  await admin.send("spam/remove_all", { person_id, told, reason: "😀".repeat(200) })
  const { rows, total } = await admin.send("removed_list/list", { query: { ...query, page_size: 1_000 } })
  assert.deepEqual([rows.length, total], [1_000, 3_080])
}

// Sends the call that many times, 25 at once.
async function countAccepted(person, path, args, times) {
  let accepted = 0
  for (let sent = 0; sent < times; sent += 25) {
    const replies = await Promise.all(Array.from({ length: 25 }, () => person.call(path, args)))
    for (const { status, text } of replies) {
      if (status === 200) accepted++
      else assert(status === 403 && text.includes("allowance"), `${path} got ${status} ${text}`)
    }
  }
  return accepted
}

await withForum(run)
