.timetable { display: grid; grid-template-columns: minmax(0, 1fr); gap: 1rem; }

header {
  display: flex;
  flex-wrap: wrap;
  align-items: center;
  justify-content: space-between;
  gap: 0.5rem;
}
