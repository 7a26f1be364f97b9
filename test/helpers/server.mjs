// Runs the built server for a script, and calls it as the page would.
import assert from "node:assert/strict"
import { spawn } from "node:child_process"
import { randomUUID } from "node:crypto"
import { once } from "node:events"
import { setTimeout as sleep } from "node:timers/promises"

const { PROGRAM, URL: site } = process.env
export const admin = { email: "admin@example.com", password: randomUUID() }
let server
let closed

// All that the server has logged, with the mail that it would have sent.
export let log = ""

export async function start() {
  const settings = { ADMIN_EMAIL: admin.email, ADMIN_PASSWORD: admin.password, SMTP: "log" }
  const env = { ...process.env, ...settings }
  server = spawn(PROGRAM, { env, stdio: ["ignore", "ignore", "pipe"] })
  closed = once(server, "close")
  server.stderr.setEncoding("utf8").on("data", text => {
    log += text
    process.stderr.write(text)
  })

  for (let tries = 0; tries < 300; tries++) {
    if (await fetch(`${site}/healthz`).then(reply => reply.ok, () => false)) return
    await sleep(100)
  }
  assert.fail("the server didn't start")
}

// Once this returns, the log is complete.
export async function stop(signal = "SIGTERM") {
  server?.kill(signal)
  await closed
}

export class Client {
  cookie = ""

  get(path, headers = {}) {
    return fetch(`${site}${path}`, { headers: { ...headers, cookie: this.cookie } })
  }

  async call(name, args, files = []) {
    const headers = { cookie: this.cookie, "idempotency-key": randomUUID() }
    let body = JSON.stringify(args)
    if (files.length > 0) {
      body = new FormData()
      body.append("arguments", JSON.stringify({ ...args, files: files.length }))
      for (const file of files) body.append("files", new Blob([file.bytes]), file.name)
    } else {
      headers["content-type"] = "application/json"
    }

    const reply = await fetch(`${site}/_calls/${name}`, { method: "POST", headers, body })
    this.cookie = reply.headers.get("set-cookie")?.split(";")[0] ?? this.cookie
    if (!reply.ok) throw new Error(`${name}: ${reply.status} ${await reply.text()}`)
    return reply.json()
  }
}

// Posts a hearing in Campinas, some days from now, and returns its id.
export function post(firm, company, days) {
  const day = new Date(Date.now() + days * 86_400_000).toISOString().slice(0, 10)
  const listing = { town: "Campinas", uf: "sp", day, start: "09:00", subject: "flight" }
  return firm.call("hearings/post", {
    new: {
      terms: { listing, parties: [company.id] },
      notes: { case_number: "1", court: "1st", instructions: "" },
    },
  })
}
