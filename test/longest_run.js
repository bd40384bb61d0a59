// The player for longest_run.py. It hands the page its frames, so that a run goes as fast as it can.
const report = {};
const real_frame = requestAnimationFrame.bind(window);
let waiting = new Map(), next_id = 1, now = 0;
window.requestAnimationFrame = callback => (waiting.set(next_id, callback), next_id++);
window.cancelAnimationFrame = id => waiting.delete(id);

const settle = () => scheduler.postTask(() => {});
const painted = () => new Promise(done => real_frame(() => setTimeout(done)));
const find = selector => document.querySelector(selector);
const button = words => [...document.querySelectorAll("button")].find(it => it.textContent.includes(words));
const key = (type, key, code) =>
  find("main").dispatchEvent(new KeyboardEvent(type, { key, code, bubbles: true, cancelable: true }));
const megabytes = () => (gc(), Math.round(performance.memory.usedJSHeapSize / 1e6));

async function play(seconds) {
  for (let i = 0; i < 4 * seconds; i++) {
    const callbacks = waiting;
    waiting = new Map();
    now += 250;
    callbacks.forEach(callback => callback(now));
    await settle();
  }
}

async function walk(arrow, seconds) {
  key("keydown", arrow, arrow);
  await play(seconds);
  key("keyup", arrow, arrow);
}

// Presses a button, and returns how long it was until the screen showed this other one.
async function time_press(words, next) {
  const start = performance.now();
  button(words).click();
  await play(0.25);
  await painted();
  if (!button(next)) throw Error(`"${words}" didn't lead to "${next}"`);
  return Math.round(performance.now() - start);
}

async function main() {
  while (!button("Hill mob")) await painted();
  button("Hill mob").click();
  await play(1);
  key("keydown", "1", "Digit1");
  await walk("ArrowDown", 2);

  // She runs them onto the shut race gate again and again.
  const start = performance.now(), from = now;
  for (let lap = 0; lap < 70 && !find(".timeline"); lap++) {
    for (const [arrow, rest] of [["ArrowRight", 7], ["ArrowLeft", 4]]) {
      await walk(arrow, 4);
      await play(rest);
    }
  }

  report["ms for a frame of five ticks"] = (250 * (performance.now() - start) / (now - from)).toFixed(1);
  if (find(".readout b").textContent != "20:00") throw Error("the run didn't last 20 minutes");
  report["moments"] = document.querySelectorAll(".moments li").length;
  report["MB after the run"] = megabytes();

  const times = report["ms to take over, by tick"] = {};
  for (const tick of [23999, 12039, 0]) {
    const slider = find(".timeline input");
    slider.value = tick;
    slider.dispatchEvent(new Event("input", { bubbles: true }));
    await play(0.25);
    times[tick] = await time_press("Take over from here", "Start the clock");
    report[`MB in a practice from ${tick}`] = megabytes();
    report[`ms to go back from ${tick}`] = await time_press("Back to the original run", "Take over from here");
  }
}

addEventListener("load", () => main()
  .catch(error => report.error = String(error))
  .then(() => fetch("/report", { method: "POST", body: JSON.stringify(report) })));
