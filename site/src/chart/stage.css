.stage {
  position: relative;
  padding: 1.1rem 1.25rem;
  border-radius: 18px;
  background: radial-gradient(110% 120% at 40% 45%, #12302a, #0a1a18);
  color: #eef5f0;
}

.chart { position: relative; user-select: none }
