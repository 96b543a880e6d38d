.problem {
  margin: 0;
}

.problem:not(:empty) {
  margin: 0 0 0.5rem;
}

@media (max-width: 60rem) {
  button {
    flex: auto;
  }
}
