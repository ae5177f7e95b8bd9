// The built server, on an empty folder, and the people who call it.
import assert from "node:assert/strict"
import { spawn } from "node:child_process"
import { randomUUID } from "node:crypto"
import { once } from "node:events"
import { mkdtempSync, rmSync } from "node:fs"
import { createServer } from "node:net"
import { tmpdir } from "node:os"
import { join } from "node:path"
import { createInterface } from "node:readline"
import { setTimeout as sleep } from "node:timers/promises"

const { PORT, PROGRAM, URL } = process.env
const admin = { email: "admin@example.com", password: "a-long-password" }
const slowestMs = 5_000 // Each call should take a small part of this, even on a busy machine.

class Person {
  cookie = ""

  async call(path, args = {}) {
    const response = await fetch(`${URL}/_calls/${path}`, {
      method: "POST",
      headers: { "content-type": "application/json", "idempotency-key": randomUUID(), cookie: this.cookie },
      body: JSON.stringify(args),
      signal: AbortSignal.timeout(slowestMs),
    })
    this.cookie = response.headers.get("set-cookie")?.split(";")[0] ?? this.cookie
    return { status: response.status, text: await response.text() }
  }

  async send(path, args) {
    const { status, text } = await this.call(path, args)
    assert(status < 300, `${path} got ${status} ${text}`)
    return text && JSON.parse(text)
  }
}

export async function joinAsResearcher(name) {
  const person = new Person()
  const account = { name, email: `${name.toLowerCase()}@example.com`, password: "another-long-password" }
  const mailed = once(relay, "code", { signal: AbortSignal.timeout(30_000) })
  await person.call("account/join", { ...account, code: null })
  await person.send("account/join", { ...account, code: (await mailed)[0] })
  return person
}

// A mail relay that agrees to everything. A mail's text begins with its code.
const relay = createServer(socket => {
  let lines = null
  socket.on("error", () => {}).write("220 relay\r\n")
  createInterface({ input: socket }).on("error", () => {}).on("line", line => {
    if (lines && line !== ".") return lines.push(line)
    if (lines) relay.emit("code", lines[lines.indexOf("") + 1])
    lines = line === "DATA" ? [] : null
    socket.write(lines ? "354 go on\r\n" : "250 ok\r\n")
  })
})

// `run` is given the admin, who has loaded the usual topics and questions.
export async function withForum(run) {
  relay.listen(Number(PORT) + 1, "127.0.0.1").unref()
  const data = mkdtempSync(join(tmpdir(), "forum-"))
  const settings = {
    DATA: data,
    ADMIN_EMAIL: admin.email,
    ADMIN_PASSWORD: admin.password,
    SMTP: `127.0.0.1:${Number(PORT) + 1}`,
    MAIL_FROM: "app@example.com",
    SITE_URL: URL,
  }
  const server = spawn(PROGRAM, { env: { ...process.env, ...settings }, stdio: "ignore" })
  const ended = once(server, "exit")
  try {
    for (let tries = 0; !(await fetch(`${URL}/healthz`).catch(() => null))?.ok; tries++) {
      assert(tries < 300, "the server didn't start")
      await sleep(100)
    }

    const person = new Person()
    await person.send("account/sign_in", admin)
    await person.send("starter_set/load")
    await run(person)
  } finally {
    server.kill("SIGKILL")
    await ended
    rmSync(data, { recursive: true })
  }
}
