const audibleDecibels = -56;

// Whatever the page connects to the speakers also goes to an analyser.
export const ear = `
  const connect = AudioNode.prototype.connect;
  AudioNode.prototype.connect = function (target) {
    window.analyser = new AnalyserNode(this.context, { fftSize: 32768, smoothingTimeConstant: 0 });
    connect.call(this, analyser);
    return connect.call(this, target);
  };
  window.isAudibleAt = hertz => {
    if (!window.analyser) return false;
    const bins = new Float32Array(analyser.frequencyBinCount);
    analyser.getFloatFrequencyData(bins);
    return bins[Math.round(hertz * analyser.fftSize / analyser.context.sampleRate)] > ${audibleDecibels};
  };
`;
