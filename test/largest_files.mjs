#!/usr/bin/env node
// Sends the built server the largest sending that's allowed, kills it, and reads the files back.
import assert from "node:assert/strict"
import { spawn } from "node:child_process"
import { randomBytes, randomUUID } from "node:crypto"
import { once } from "node:events"
import { setTimeout as sleep } from "node:timers/promises"

const { PROGRAM, URL: site } = process.env
const admin = { email: "admin@example.com", password: randomUUID() }
let server
let cookie = ""

async function start() {
  const env = { ...process.env, ADMIN_EMAIL: admin.email, ADMIN_PASSWORD: admin.password }
  server = spawn(PROGRAM, { env, stdio: ["ignore", "ignore", "inherit"] })
  for (let tries = 0; tries < 300; tries++) {
    if (await fetch(`${site}/healthz`).then(reply => reply.ok, () => false)) return
    await sleep(100)
  }
  assert.fail("the server didn't start")
}

async function call(name, args, files = []) {
  const headers = { cookie, "idempotency-key": randomUUID() }
  let body = JSON.stringify(args)
  if (files.length > 0) {
    body = new FormData()
    body.append("arguments", JSON.stringify({ ...args, files: files.length }))
    for (const file of files) body.append("files", new Blob([file.bytes]), file.name)
  } else {
    headers["content-type"] = "application/json"
  }

  const reply = await fetch(`${site}/_calls/${name}`, { method: "POST", headers, body })
  cookie = reply.headers.get("set-cookie")?.split(";")[0] ?? cookie
  if (!reply.ok) throw new Error(`${name}: ${reply.status} ${await reply.text()}`)
  return reply.json()
}

function pdf(name, size) {
  return { name, bytes: Buffer.concat([Buffer.from("%PDF-1.7"), randomBytes(size - 8)]) }
}

try {
  await start()
  await call("account/sign_in", admin)
  await call("directory/add_group", { name: "Grupo Voa", companies: "Voa Aérea" })
  const [group] = await call("directory/list", {})
  const day = new Date(Date.now() + 3 * 86_400_000).toISOString().slice(0, 10)
  const listing = { town: "Campinas", uf: "sp", day, start: "09:00", subject: "flight" }
  const id = await call("hearings/post", {
    new: {
      terms: { listing, parties: [group.companies[0].id] },
      notes: { case_number: "1", court: "1st", instructions: "" },
    },
  })

  const files = [1, 2, 3, 4, 5].map(n => pdf(`Petição ${n}.pdf`, 10_000_000))
  await call("papers/add", { hearing_id: id }, files)
  const too_large = [files[0], pdf("large.pdf", 10_000_001)]
  await assert.rejects(call("papers/add", { hearing_id: id }, too_large), /too large/)

  server.kill("SIGKILL")
  await once(server, "exit")
  await start()
  const { papers } = await call("dossier/get", { id })
  assert.deepEqual(papers.map(paper => paper.name), files.map(file => file.name))
  for (const [i, paper] of papers.entries()) {
    const reply = await fetch(`${site}/files/${id}/${paper.id}`, { headers: { cookie } })
    assert(files[i].bytes.equals(Buffer.from(await reply.arrayBuffer())), `${paper.name} differs`)
  }
} finally {
  server?.kill()
}
