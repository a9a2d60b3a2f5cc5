.sharing {
  display: flex;
  flex-wrap: wrap;
  gap: 0.5rem;
}

.sharing > button {
  flex: 1 1 40%;
}

.sharing > .copy {
  flex-basis: 100%;
}

textarea {
  max-height: 12rem;
  word-break: break-all;
}
