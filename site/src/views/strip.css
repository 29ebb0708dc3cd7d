.strip {
  display: flex;
  align-items: start;
  gap: 0.7rem;
  font-size: 0.75rem;
  line-height: 1;
}

.track {
  position: relative;
  flex: 1;
  height: 2.3rem;
}

.track::before {
  content: "";
  position: absolute;
  inset: 3px 0 auto;
  height: 6px;
  border-radius: 3px;
  background: #f2f9ff;
}

i {
  position: absolute;
  translate: -50% 0;
  border-radius: 99px;
}

.hole { top: 2px; width: 8px; height: 8px; background: #0d4f86; }
.hole.frozen { background: #a9c4da; }

.hole.at-risk {
  z-index: 1;
  top: -3px;
  width: 16px;
  height: 16px;
  background: #e0143c;
  outline: 2px solid #fff;
  font: 800 12px / 16px system-ui, sans-serif;
  text-align: center;
}

.hole.at-risk::after { content: "!"; }

.whale { top: 14px; width: 24px; height: 11px; background: #101a29; outline: 1px solid #bfe9ff; }
.follower { width: 9px; height: 9px; outline: 1px solid #08203a; }
