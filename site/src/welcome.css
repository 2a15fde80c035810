.welcome { display: grid; gap: 0.5rem; width: 100%; max-width: 24rem; margin: 3rem auto 1.5rem; text-align: center }
.welcome h1, .welcome p { margin: 0 }
.welcome-shelf {
  --drawing-size: 3.75rem;
  display: flex;
  justify-content: space-evenly;
  margin-bottom: 1rem;
  border-bottom: 0.375rem solid var(--glass);
}
