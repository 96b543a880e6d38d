<style>
.spinning { animation: spin 6s ease-in-out infinite }
@keyframes spin {
  0%, 30% { transform: rotate(0deg) }
  50%, 80% { transform: rotate(180deg) }
  100% { transform: rotate(360deg) }
}
</style>
