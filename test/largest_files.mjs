#!/usr/bin/env node
// Sends the built server the largest sending that's allowed, kills it, and reads the files back.
import assert from "node:assert/strict"
import { randomBytes } from "node:crypto"
import { Client, admin, post, start, stop } from "./helpers/server.mjs"

function pdf(name, size) {
  return { name, bytes: Buffer.concat([Buffer.from("%PDF-1.7"), randomBytes(size - 8)]) }
}

try {
  await start()
  const firm = new Client()
  await firm.call("account/sign_in", admin)
  await firm.call("directory/add_group", { name: "Grupo Voa", companies: "Voa Aérea" })
  const [group] = await firm.call("directory/list", {})
  const id = await post(firm, group.companies[0], 3)

  const files = [1, 2, 3, 4, 5].map(n => pdf(`Petição ${n}.pdf`, 10_000_000))
  await firm.call("papers/add", { hearing_id: id }, files)
  const too_large = [files[0], pdf("large.pdf", 10_000_001)]
  await assert.rejects(firm.call("papers/add", { hearing_id: id }, too_large), /too large/)

  await stop("SIGKILL")
  await start()
  const { papers } = await firm.call("dossier/get", { id })
  assert.deepEqual(papers.map(paper => paper.name), files.map(file => file.name))
  for (const [i, paper] of papers.entries()) {
    const reply = await firm.get(`/files/${id}/${paper.id}`)
    assert(files[i].bytes.equals(Buffer.from(await reply.arrayBuffer())), `${paper.name} differs`)
  }
} finally {
  await stop()
}
