#!/usr/bin/env node
// Loads screens by their addresses from the built server, which draws them as no scene does.
import assert from "node:assert/strict"
import { Client, admin, log, post, start, stop } from "./helpers/server.mjs"

async function load(client, address) {
  const reply = await client.get(address, { accept: "text/html", "sec-fetch-dest": "document" })
  assert(reply.status < 500, `${address} got ${reply.status}`)
  return reply.text()
}

try {
  await start()
  const firm = new Client()
  await firm.call("account/sign_in", admin)
  await firm.call("directory/add_group", { name: "Grupo Voa", companies: "Voa Aérea\nVoa Milhas" })
  const [voa] = await firm.call("directory/list", {})

  // A server that drew nothing would pass the rest.
  assert((await load(firm, "/directory")).includes("<h1>Directory</h1>"), "nothing is drawn")

  await load(firm, "/hearings/new")
  await load(firm, "/hearings/new")
  await post(firm, voa.companies[0], 19)
} finally {
  await stop()
}

assert(!/panic/i.test(log), "the log has a panic")
