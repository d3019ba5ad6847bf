// Records what the page sends to the headphones. This runs before the page's own script, and gives
// it an OfflineAudioContext in place of the real one. The page's timers follow that context's clock,
// so a recording doesn't depend on how fast or busy the machine is.

const realTimeout = window.setTimeout.bind(window);
const realFrame = window.requestAnimationFrame.bind(window);
const timers = new Map();
let lastTimer = 0;
let secondsPlayed = 0;
let secondsInterrupted = 0;
const pageSeconds = () => secondsPlayed + secondsInterrupted;

performance.now = () => pageSeconds() * 1000;
window.clearTimeout = (id) => timers.delete(id);
window.setTimeout = (run, ms = 0) => {
  timers.set(++lastTimer, { run, due: pageSeconds() + ms / 1000 });
  return lastTimer;
};

function runDueTimers() {
  for (const [id, timer] of [...timers]) {
    if (timer.due <= pageSeconds() && timers.delete(id)) timer.run();
  }
}

// Timers run only between steps, so they're up to about 45 ms late, as on a busy page.
const framesPerStep = 2048;

// Calls `play`, which uses the page and lets time pass by `wait` or `interrupt`, and returns all
// that was heard.
async function record(seconds, play, rate = 48000) {
  const context = new OfflineAudioContext(2, seconds * rate, rate);
  const renderOn = context.resume.bind(context);

  // As in the strictest browsers, nothing is heard until the page resumes its context.
  let resumedAt = Infinity;
  let isInterrupted = false;
  const state = () => (resumedAt === Infinity || isInterrupted ? "suspended" : "running");
  Object.defineProperty(context, "state", { get: state });
  context.resume = async () => void (resumedAt = Math.min(resumedAt, secondsPlayed));
  window.AudioContext = function () {
    return context;
  };

  const started = context.suspend(0);
  const rendered = context.startRendering();
  await started;

  let frame = 0;
  async function wait(time) {
    const end = frame + time * rate;
    while (frame < end && frame + framesPerStep < context.length - 128) {
      frame += framesPerStep;
      await Promise.all([context.suspend(frame / rate), renderOn()]);
      secondsPlayed = context.currentTime;
      runDueTimers();
    }
  }

  // The browser stops the sound and its clock, as for a phone call, while the page runs on.
  async function interrupt(time, meanwhile = () => {}) {
    isInterrupted = true;
    await meanwhile();
    for (const end = secondsInterrupted + time; secondsInterrupted < end; ) {
      secondsInterrupted += framesPerStep / rate;
      runDueTimers();
      await new Promise((done) => realTimeout(done));
    }

    isInterrupted = false;
  }

  await drawn();
  await play(wait, interrupt);
  await wait(seconds);
  renderOn();
  const buffer = await rendered;
  const [left, right] = [0, 1].map((ear) => buffer.getChannelData(ear).fill(0, 0, resumedAt * rate));
  return { left, right, rate };
}

const drawn = () => new Promise((done) => realFrame(() => realTimeout(done)));

const texts = (selector) => [...document.querySelectorAll(selector)].map((it) => it.textContent);

async function click(label) {
  const controls = [...document.querySelectorAll("button, [role=menuitem]")];
  const control = controls.find((it) => (it.ariaLabel ?? it.textContent.trim()) === label);
  if (!control) throw new Error(`there's no "${label}" to click`);
  control.click();
  await drawn();
}

// Presses each of these keys in the cave. The first only shows the cursor, in row 3 under the leak.
async function press(keys) {
  for (const key of keys.split(" ")) {
    const event = new KeyboardEvent("keydown", { key, bubbles: true, cancelable: true });
    document.querySelector("#cave").dispatchEvent(event);
    await drawn();
  }
}

async function setVolume(volume) {
  const slider = document.querySelector("input[type=range]");
  slider.value = volume;
  slider.dispatchEvent(new Event("input", { bubbles: true }));
  await drawn();
}
