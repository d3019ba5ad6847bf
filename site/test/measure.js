// Measures a recording. None of this knows how the page makes its sounds.

function clip({ left, right, rate }, start, seconds) {
  const [from, to] = [Math.round(start * rate), Math.round((start + seconds) * rate)];
  if (to > left.length) throw new Error("the recording is too short");
  return { left: left.subarray(from, to), right: right.subarray(from, to), rate };
}

function peak({ left, right }) {
  return left.reduce((most, sample, i) => Math.max(most, Math.abs(sample), Math.abs(right[i])), 0);
}

// How much of one frequency there is, by Goertzel's method.
function strength(samples, rate, hertz) {
  const factor = 2 * Math.cos((2 * Math.PI * hertz) / rate);
  let last = 0;
  let earlier = 0;
  for (let i = 0; i < samples.length; i++) {
    const next = samples[i] + factor * last - earlier;
    earlier = last;
    last = next;
  }

  return last * last + earlier * earlier - factor * last * earlier;
}

// Names the strongest pitch from C1 to C8, as "A4", or as "A4+20" if it's that many cents sharp.
function noteHeard({ left, right, rate }) {
  const samples = left.map((sample, i) => sample + right[i]);
  let best = { cents: 0, power: 0 };
  for (let cents = 1200; cents <= 9600; cents += 20) {
    const power = strength(samples, rate, 440 * 2 ** ((cents - 5700) / 1200));
    if (power > best.power) best = { cents, power };
  }

  if (best.power === 0) return "silence";
  const semitones = Math.round(best.cents / 100);
  const off = best.cents - 100 * semitones;
  const letter = "C C♯ D D♯ E F F♯ G G♯ A A♯ B".split(" ")[semitones % 12];
  return `${letter}${Math.floor(semitones / 12)}${off > 0 ? "+" : ""}${off || ""}`;
}

// The seconds in which an echo falls by 60 dB. As in a real room, that's judged from how long the
// energy that's still to come takes to fall from 5 dB down to 45 dB down.
function echoSeconds({ left, right, rate }) {
  const toCome = new Float64Array(left.length + 1);
  for (let i = left.length - 1; i >= 0; i--) toCome[i] = toCome[i + 1] + left[i] ** 2 + right[i] ** 2;
  const fallenBy = (decibels) => toCome.findIndex((rest) => rest < toCome[0] / 10 ** (decibels / 10));
  return (((fallenBy(45) - fallenBy(5)) / rate) * 60) / 40;
}

// The times at which the sound rises above `level`, after a quarter of a second or more below it.
function onsets({ left, rate }, level) {
  const times = [];
  let lastLoud = -Infinity;
  left.forEach((sample, i) => {
    if (Math.abs(sample) < level) return;
    if (i - lastLoud > rate / 4) times.push(i / rate);
    lastLoud = i;
  });
  return times;
}
