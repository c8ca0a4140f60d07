# What the scripts that run large payrolls share. They read it in with `.`.

# Takes payroll.awk's settings, each as NAME=VALUE.
write_payroll() {
  awk -f "$(dirname "$0")/payroll.awk" "$@" /dev/null
}

# Lists benefit1 and so on, each with the cents that a formula in n gives.
numbered_benefits() {
  benefit_count=$1 formula=$2
  for n in $(seq "$benefit_count"); do printf 'benefit%d:%d ' "$n" $(($formula)); done
}
