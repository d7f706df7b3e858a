// Takes screenshots of the page, and reads their pixels.
import assert from "node:assert/strict";
import { execFileSync } from "node:child_process";
import { readFileSync, rmSync } from "node:fs";
import { inflateSync } from "node:zlib";

// Runs the steps, which take the named screenshots and end in a list of texts. Returns those texts,
// and each screenshot's pixels.
export function photograph(names, steps) {
  const files = names.map((name) => `tmp/screenshots/${name}.png`);
  for (const file of files) rmSync(file, { force: true });
  const args = ["eval", "site/src/app.stet", "--json", "--for", "5m", steps.replaceAll("\n", "")];
  const report = JSON.parse(execFileSync("stet", args, { encoding: "utf8" }));
  const texts = JSON.parse(report.lines[0].cases[0].results[0]);
  return { texts, pictures: files.map((file) => readPng(readFileSync(file))) };
}

// Returns a function from a point to its red, green and blue. It reads only what Chromium writes.
function readPng(file) {
  const [width, height] = [file.readUInt32BE(16), file.readUInt32BE(20)];
  assert.deepEqual([...file.subarray(24, 29)], [8, 2, 0, 0, 0], "the screenshot isn't plain RGB");
  const chunks = [];
  for (let at = 8; at < file.length; at += 12 + file.readUInt32BE(at)) {
    const body = file.subarray(at + 8, at + 8 + file.readUInt32BE(at));
    if (file.toString("latin1", at + 4, at + 8) === "IDAT") chunks.push(body);
  }

  // Each row begins by saying how its bytes were predicted from those to the left and above.
  const bytes = inflateSync(Buffer.concat(chunks));
  const stride = 1 + 3 * width;
  const byte = (x, y) => (x < 0 || y < 0 ? 0 : bytes[y * stride + 1 + x]);
  for (let y = 0; y < height; y++) {
    for (let x = 0; x < 3 * width; x++) {
      const [left, up, corner] = [byte(x - 3, y), byte(x, y - 1), byte(x - 3, y - 1)];
      const error = (guess) => Math.abs(left + up - corner - guess);
      const paeth = [left, up, corner].reduce((best, it) => (error(it) < error(best) ? it : best));
      bytes[y * stride + 1 + x] += [0, left, up, (left + up) >> 1, paeth][bytes[y * stride]];
    }
  }

  return (x, y) => [0, 1, 2].map((channel) => byte(3 * x + channel, y));
}
