#!/usr/bin/env node
// Answers the Screenshots port of pixels.tests, since a test can't open a file itself. Each call and
// each answer is a line of JSON (`stet doc TESTS.port`).
import { readFileSync } from "node:fs";
import { createInterface } from "node:readline";
import { inflateSync } from "node:zlib";

function nearest(left, up, corner) {
  const distance = (value) => Math.abs(left + up - corner - value);
  return [left, up, corner].reduce((best, next) => (distance(next) < distance(best) ? next : best));
}

// Reads the kind of PNG that Chromium writes, and returns a function that gives one pixel of it.
function decode(png) {
  const [width, height] = [png.readUInt32BE(16), png.readUInt32BE(20)];
  const channels = { 2: 3, 6: 4 }[png[25]];
  if (png[24] !== 8 || !channels || png[28] !== 0) throw new Error("this isn't a plain RGB picture");

  const chunks = [];
  for (let at = 8; at < png.length; at += png.readUInt32BE(at) + 12) {
    if (png.toString("ascii", at + 4, at + 8) !== "IDAT") continue;
    chunks.push(png.subarray(at + 8, at + 8 + png.readUInt32BE(at)));
  }

  // Each row starts with a byte that says how its other bytes were guessed from their neighbors.
  const bytes = inflateSync(Buffer.concat(chunks));
  const stride = width * channels + 1;
  const byte = (x, y) => (x < 0 || y < 0 ? 0 : bytes[y * stride + 1 + x]);
  for (let y = 0; y < height; y++) {
    for (let x = 0; x < width * channels; x++) {
      const [left, up, corner] = [byte(x - channels, y), byte(x, y - 1), byte(x - channels, y - 1)];
      const filter = bytes[y * stride];
      bytes[y * stride + 1 + x] +=
        filter === 4 ? nearest(left, up, corner) : [0, left, up, (left + up) >> 1][filter];
    }
  }

  return (x, y) => ({ r: byte(x * channels, y), g: byte(x * channels + 1, y), b: byte(x * channels + 2, y) });
}

function pixels(name, points) {
  const pixel = decode(readFileSync(`tmp/screenshots/${name}.png`));
  return points.map(({ x, y }) => pixel(Math.floor(x), Math.floor(y)));
}

const answers = {
  "Screenshots.pixels": pixels,
  "Screenshots.theme": () => process.env.HIGH_CONTRAST ?? "none",
};

for await (const line of createInterface({ input: process.stdin })) {
  const call = JSON.parse(line);
  console.log(JSON.stringify({ ok: call.reset ? null : answers[call.op](...call.args) }));
}
