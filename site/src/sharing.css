.sharing {
  display: flex;
  flex-wrap: wrap;
  gap: 0.5rem;
}

.sharing button {
  flex: 1 1 40%;
}
