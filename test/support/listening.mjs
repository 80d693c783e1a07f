// Listens to what the built page sends to the speakers.

// This runs in the page, as openTab's `script`, and leaves the ways to measure its sound there.
export function tapTheSpeakers() {
  const connect = AudioNode.prototype.connect;
  window.isHeard = () => false;
  AudioNode.prototype.connect = function (target) {
    const tap = new AnalyserNode(this.context, { fftSize: 16384, smoothingTimeConstant: 0 });
    connect.call(this, tap);
    const step = this.context.sampleRate / tap.fftSize;
    const spectrum = () => {
      const levels = new Float32Array(tap.frequencyBinCount);
      tap.getFloatFrequencyData(levels);
      return levels;
    };
    const latestSamples = () => {
      const wave = new Float32Array(tap.fftSize);
      tap.getFloatTimeDomainData(wave);
      return wave;
    };

    // Whether there has been a note in the last twentieth of a second, and not just the rails.
    window.isHeard = () => latestSamples().slice(-2048).some(sample => sample > 0.15);

    // The decibels at one frequency.
    window.level = hertz => spectrum()[Math.round(hertz / step)];

    // The loudest frequency in the harmonica's range, or 0 for none.
    window.loudest = () => {
      const heard = spectrum().fill(-Infinity, 0, Math.round(250 / step));
      const peak = Math.max(...heard);
      return peak < -50 ? 0 : heard.indexOf(peak) * step;
    };

    // The lowest and the highest pitch of a note in the last third of a second, in cents from `hertz`.
    window.swing = hertz => {
      const wave = latestSamples();
      const [turn, size, gap] = [2 * Math.PI * hertz / this.context.sampleRate, 1536, 256];
      const phaseAt = start => {
        let [x, y] = [0, 0];
        for (let i = 0; i < size; i++) {
          const sample = wave[start + i] * (1 - Math.cos(2 * Math.PI * i / size));
          x += sample * Math.cos(turn * (start + i));
          y -= sample * Math.sin(turn * (start + i));
        }
        return Math.atan2(y, x);
      };
      const cents = [];
      for (let start = 0; start + gap + size <= wave.length; start += gap) {
        const gained = phaseAt(start + gap) - phaseAt(start);
        cents.push(1200 * Math.log2(1 + Math.atan2(Math.sin(gained), Math.cos(gained)) / (gap * turn)));
      }
      return JSON.stringify([Math.min(...cents), Math.max(...cents)]);
    };

    return connect.call(this, target);
  };
}
