#!/usr/bin/env node
// Loads every screen by its address from the built server, which draws it as no plain scene does.
import assert from "node:assert/strict"
import { readFileSync, readdirSync } from "node:fs"
import { setTimeout as sleep } from "node:timers/promises"
import { Client, admin, log, post, start, stop } from "./helpers/server.mjs"

// These come from the page's code, so that a new screen is tried too.
const screens = new URL("../site/src/", import.meta.url)
const patterns = readdirSync(screens)
  .filter(name => name.endsWith(".stet"))
  .flatMap(name => [...readFileSync(new URL(name, screens), "utf8").matchAll(/\) at "(.+?)"/g)])
  .map(match => match[1])
assert(patterns.includes("/hearings/new"), "the addresses weren't found")

const others = ["/nowhere", "/board?scope=quoted", "/hearings?shelf=everything"]
const hearings = ["no-such-id"]

async function load(client, address) {
  const reply = await client.get(address, { accept: "text/html", "sec-fetch-dest": "document" })
  assert(reply.status < 500, `${address} got ${reply.status}`)
  return reply.text()
}

async function load_all(...clients) {
  const addresses = patterns.flatMap(it => hearings.map(id => it.replace(/\{\w+\}/, id)))
  for (const client of clients) {
    // After 30 lines in ten seconds, a server skips some, and one could be a panic's.
    await stop()
    await start()
    for (const address of new Set([...addresses, ...others])) await load(client, address)
  }
}

async function join(name) {
  const lawyer = new Client()
  const account = { name, email: `${name}@example.com`, password: admin.password, code: null }
  await lawyer.call("account/join", account)
  const mailed_code = () => log.match(/"Your code to join"\nmail: +(\S+)\n/)?.[1]
  for (let tries = 0; tries < 300 && !mailed_code(); tries++) await sleep(100)
  await lawyer.call("account/join", { ...account, code: mailed_code() ?? assert.fail("no mail") })
  return lawyer
}

const details = { town: "Campinas", uf: "sp", oab_number: 2, phone: "1998765432", pix_key: "pix" }
const pdf = { name: "Petição.pdf", bytes: "%PDF-1.7" }

try {
  await start()
  const [visitor, firm, bia] = [new Client(), new Client(), await join("bia")]
  await firm.call("account/sign_in", admin)

  // A server that drew nothing would pass the rest.
  assert((await load(firm, "/directory")).includes("<h1>Directory</h1>"), "nothing is drawn")

  // The directory is empty, and Bia has only joined.
  await load_all(visitor, firm, bia)

  // She has a conflict, and has yet to confirm her list.
  await firm.call("directory/add_group", { name: "Grupo Águia", companies: "Banco Águia" })
  await firm.call("directory/add_group", { name: "Grupo Voa", companies: "Voa Aérea\nVoa Milhas" })
  const [bank, airline] = (await firm.call("directory/list", {})).map(group => group.companies[0])
  await bia.call("profiles/save", { change: { was: null, now: details } })
  await bia.call("conflicts/add", { company_id: bank.id })
  await load_all(firm, bia)

  // She quotes for three hearings. She's hired for one, and another is canceled.
  await bia.call("conflicts/confirm", { seen: { companies: 3, moves: 0 } })
  const ids = []
  for (const days of [19, 20, 21]) ids.push(await post(firm, airline, days))
  for (const { posting } of await bia.call("board/list", {})) {
    await bia.call("quotes/send", { seen: posting, fee: 200, message: "" })
  }

  const [hired, canceled] = await Promise.all(ids.map(id => firm.call("dossier/get", { id })))
  const [{ lawyer_id, lawyer: { registration }, fee }] = hired.quotes
  const offer = { hearing_id: hired.id, terms: hired.terms, lawyer_id, registration, fee }
  await firm.call("hiring/accept", { seen: offer })
  await firm.call("papers/add", { hearing_id: hired.id }, [pdf])
  await firm.call("endings/cancel", { seen: canceled.situation })
  await firm.call("directory/add_group", { name: "Grupo Sol", companies: "Lojas Sol" })
  hearings.push(...ids)
  await load_all(visitor, firm, bia)
} finally {
  await stop()
}

assert.deepEqual([...new Set(log.match(/.*panic.*/gi))], [], "the log has a panic")
