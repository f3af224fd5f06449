<svg xmlns="http://www.w3.org/2000/svg" viewBox="0 0 12 12"><path fill="#faf6ec" d="M0 0h12v12H0Z"/><path fill="#2f4da3" d="M3 0L6 3L9 0V3H12L9 6L12 9H9V12L6 9L3 12V9H0L3 6L0 3H3Z"/><path fill="#f0b93a" d="M6 3L9 6L6 9L3 6Z"/></svg>
