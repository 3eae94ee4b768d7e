.uncounted { display: block; font-size: 0.8rem; font-weight: 400; white-space: normal }
