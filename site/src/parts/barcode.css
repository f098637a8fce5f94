/* It stays black on white in dark mode, so that it can be scanned. */
figure { margin: 0; padding: 0.6rem 0.25rem 0.35rem; background: white; text-align: center }
svg { display: block; width: 100%; fill: black }
figcaption { margin-top: 0.15rem; color: black; font-family: var(--font-code); letter-spacing: 0.2em }
